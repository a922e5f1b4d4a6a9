#!/bin/sh
# Adds the library to a new project, as a store would, and runs the example in README.md there.
set -eu
library=$(cd "$(dirname "$0")/.." && pwd)

stet new store tool empty > /dev/null
cd store
stet add "$library" editors/age_rating
cp "$library/sample/store.json" "$library/sample/brawler.txt" src/
sed -n '/^```stet$/,/^```$/p' "$library/README.md" | grep -v '^```' > src/main.stet
cat >> src/main.stet <<'END'

const store: [u8] = embed "store.json"
const brawler: Str = embed "brawler.txt"

fn main() {
  Console.print(status(store, brawler))
  Console.print(status(store, "gambling = no"))
  Console.print(status(store, "online = no\nchat = open"))
}
END

stet run src/main.stet > printed
printf '%s\n' '16' 'Does the app show violence?' 'Contradictions: 1' | diff - printed
