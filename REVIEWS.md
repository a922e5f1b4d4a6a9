# Reviews

## 2027-01-08, at 34dddeb
Three bugs, of which the last two are small. I found no wrong band, range or exit code for the
answers given, and no panic.

### What I tried
- About 9,700 random sessions of `ask` with skips, corrections and withdrawals, against a separate
  model that lists every app. Each was followed by `reach`, checking the number of changes.
- Interviews, ratings and plans with about 200 questions and 4,000 rows, in four shapes, with and
  without skips. No question took over 0.1 s, and no plan over 1 s.
- Files that are cut short, doubled, deeply nested or piped in, with CRLF, a byte-order mark or a
  repeated key. Persian, Thai and emoji, names like `skip` and `a =`, and a typed line of 30 MB.
- `next_question` from another project, with repeated and out-of-range skips.

### Bugs
**1. After one skip, the interview can end without asking a question that has its own row.**
```json
{"questions": [
   {"id": "spending", "text": "Most?", "options": ["none", "capped", "unlimited"]},
   {"id": "purchases", "text": "Purchases?"}],
 "contradictions": [
   {"when": {"spending": ["none"], "purchases": ["yes"]}, "why": "a"},
   {"when": {"spending": ["capped", "unlimited"], "purchases": ["no"]}, "why": "b"}],
 "regions": [{"name": "N", "bands": ["3", "12", "18"], "rows": [
   {"when": {"spending": ["unlimited"]}, "band": "18"},
   {"when": {"purchases": ["yes"]}, "notice": "In-app purchases"}]}]}
```
- Input: `ask` with that questionnaire, typing `skip` at the first question, `spending`.
- Right: `purchases` is asked next. The ticket says that `skip` "puts off just the question that was
  asked", and NOTES.md that of two tied questions "just one is asked, unless it's skipped". Asking
  it isn't roundabout, since the notice's row tests `purchases` alone. Answering `no` gives
  `N: 3 (final)`, and `yes` makes the notice certain.
- It did: end at once with `N: 3 to 18 (not final)`, `Possible notices: In-app purchases` and exit
  code 3. The library's `next_question(form, [], [0])` returns none.
- One contradiction is enough. Take `violence` and then `gore`, each with its own row that gives 18
  for `yes`, and forbid `violence = no` with `gore = yes`. Skipping `violence` ends at `3 to 18`,
  though `gore = yes` gives a final 18. About 1 in 400 of my random sessions ended like these.

**2. Invisible characters get into texts, so one notice can become two.**
- Input: questions `a` and `b`, and a region `N` with the rows
  `{"when": {"a": ["yes"]}, "notice": "Violence"}` and
  `{"when": {"b": ["yes"]}, "notice": "Violence\u200b"}`. That ends in a zero-width space, as pasted
  text can. Or a notice that's only `"\u00ad"`, or only `"\u3164"`.
- Right: each is refused. NOTES.md refuses a text that's invisible or "has any kind of space around
  it".
- It did: accept them. With both answers `yes`, `rate` shows `Notices: Violence, Violence`. With
  `a = no` and `b = yes`, `reach` for `{"without": {"N": ["Violence"]}}` says `Change nothing`, while
  `rate` shows `Notices: Violence`. The other two print `Notices:` with nothing visible after it.

**3. Notices aren't in alphabetical order if one starts with a small or accented letter.**
- Input: `rate`, with rows that give `Violence`, `Échanges en ligne`, `eSports betting` and `Fear`.
- Right: `Échanges en ligne, eSports betting, Fear, Violence`. README.md says "alphabetical order".
- It did: `Fear, Violence, eSports betting, Échanges en ligne`.

### For the owner to decide
I saw each of these. All but the last are in README.md or NOTES.md.
- **A gap in a table rates an app too young, without a warning.** If `mild` gives 18 and the row for
  `strong` was forgotten, `check` says OK, and `strong` gets a final 3.
- **A `keep` answer can stop counting.** In the sample, take `gambling = real_money` and
  `loot_boxes = yes`, leave `purchases` unanswered, keep `loot_boxes` and aim for Northland's 12. The
  plan changes `gambling` to `no`. Then `loot_boxes` is set aside, and `purchases = no` contradicts it.
- **Skipping the last question ends `ask` at once,** so that skip can't be answered or taken back
  without starting again. Ctrl-C loses every answer.
- **Some unusual inputs take minutes.** Skipping all the way through took 97 s with a chain of 300
  follow-ups and a contradiction on its last, and 1.5 s with 100. `reach` hadn't ended after 3 minutes
  for an app with all 40 of test/large.py's topics, aiming for every youngest band. One question
  took 10 s with a table of 6,561 rows that has a column that makes no difference.
- **Hebrew text with a right-to-left mark (U+200F) inside it is refused.** The message says that it
  "has to be one line of text, with no space around it", which it is.
