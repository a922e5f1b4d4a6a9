# Reviews

## 2027-01-08, at 34dddeb
Three bugs, of which the last two are small. I found no wrong band, range or exit code for the
answers given, and no panic.

### What I tried
- About 9,700 random sessions of `ask` with skips, corrections and withdrawals, against a separate
  model that lists every app. Each was followed by `reach`, checking the number of changes.
- Interviews, ratings and plans with about 200 questions and 4,000 rows, in four shapes, with and
  without skips. No question took over 0.1 s, and no plan over 1 s.
- Files that are cut short, doubled, deeply nested or piped in, with CRLF, a byte-order mark or a
  repeated key. Persian, Thai and emoji, names like `skip` and `a =`, and a typed line of 30 MB.
- `next_question` from another project, with repeated and out-of-range skips.

### Bugs
**1. After one skip, the interview can end without asking a question that has its own row.**
```json
{"questions": [
   {"id": "spending", "text": "Most?", "options": ["none", "capped", "unlimited"]},
   {"id": "purchases", "text": "Purchases?"}],
 "contradictions": [
   {"when": {"spending": ["none"], "purchases": ["yes"]}, "why": "a"},
   {"when": {"spending": ["capped", "unlimited"], "purchases": ["no"]}, "why": "b"}],
 "regions": [{"name": "N", "bands": ["3", "12", "18"], "rows": [
   {"when": {"spending": ["unlimited"]}, "band": "18"},
   {"when": {"purchases": ["yes"]}, "notice": "In-app purchases"}]}]}
```
- Input: `ask` with that questionnaire, typing `skip` at the first question, `spending`.
- Right: `purchases` is asked next. The ticket says that `skip` "puts off just the question that was
  asked", and NOTES.md that of two tied questions "just one is asked, unless it's skipped". Asking
  it isn't roundabout, since the notice's row tests `purchases` alone. Answering `no` gives
  `N: 3 (final)`, and `yes` makes the notice certain.
- It did: end at once with `N: 3 to 18 (not final)`, `Possible notices: In-app purchases` and exit
  code 3. The library's `next_question(form, [], [0])` returns none.
- One contradiction is enough. Take `violence` and then `gore`, each with its own row that gives 18
  for `yes`, and forbid `violence = no` with `gore = yes`. Skipping `violence` ends at `3 to 18`,
  though `gore = yes` gives a final 18. About 1 in 400 of my random sessions ended like these.

**2. Invisible characters get into texts, so one notice can become two.**
- Input: questions `a` and `b`, and a region `N` with the rows
  `{"when": {"a": ["yes"]}, "notice": "Violence"}` and
  `{"when": {"b": ["yes"]}, "notice": "Violence\u200b"}`. That ends in a zero-width space, as pasted
  text can. Or a notice that's only `"\u00ad"`, or only `"\u3164"`.
- Right: each is refused. NOTES.md refuses a text that's invisible or "has any kind of space around
  it".
- It did: accept them. With both answers `yes`, `rate` shows `Notices: Violence, Violence`. With
  `a = no` and `b = yes`, `reach` for `{"without": {"N": ["Violence"]}}` says `Change nothing`, while
  `rate` shows `Notices: Violence`. The other two print `Notices:` with nothing visible after it.

**3. Notices aren't in alphabetical order if one starts with a small or accented letter.**
- Input: `rate`, with rows that give `Violence`, `Échanges en ligne`, `eSports betting` and `Fear`.
- Right: `Échanges en ligne, eSports betting, Fear, Violence`. README.md says "alphabetical order".
- It did: `Fear, Violence, eSports betting, Échanges en ligne`.

### For the owner to decide
I saw each of these. All but the last are in README.md or NOTES.md.
- **A gap in a table rates an app too young, without a warning.** If `mild` gives 18 and the row for
  `strong` was forgotten, `check` says OK, and `strong` gets a final 3.
- **A `keep` answer can stop counting.** In the sample, take `gambling = real_money` and
  `loot_boxes = yes`, leave `purchases` unanswered, keep `loot_boxes` and aim for Northland's 12. The
  plan changes `gambling` to `no`. Then `loot_boxes` is set aside, and `purchases = no` contradicts it.
- **Skipping the last question ends `ask` at once,** so that skip can't be answered or taken back
  without starting again. Ctrl-C loses every answer.
- **Some unusual inputs take minutes.** Skipping all the way through took 97 s with a chain of 300
  follow-ups and a contradiction on its last, and 1.5 s with 100. `reach` hadn't ended after 3 minutes
  for an app with all 40 of test/large.py's topics, aiming for every youngest band. One question
  took 10 s with a table of 6,561 rows that has a column that makes no difference.
- **Hebrew text with a right-to-left mark (U+200F) inside it is refused.** The message says that it
  "has to be one line of text, with no space around it", which it is.

## 2027-01-08, a second review, at be4ba36
Two more bugs. The code is the same, so the three above still stand. I found no wrong band, notice
or plan, and no panic.

### What I tried
- About 28,000 random questionnaires, against a separate model that lists every app. It checked what
  the first review didn't: the reasons, that each question could matter, and every line of a plan,
  with its ties and what to avoid.
- 280 generated questionnaires of about 25 topics, timing every command. They varied the order of
  options, and had a parent over all topics, summary questions, wide contradictions and rows for
  pairs of topics. Also 250 options, 200 regions, 100 bands and 1,000 questions, which were fast.
- Links, folders, swapped arguments, UTF-16, bare CRs, `null`, a full disk, a closed input, and
  typing escape codes or bytes that aren't UTF-8. I didn't call the library from another project.

### Bugs
**4. A row that keeps the app out of a band gets no reason, if a contradiction decides part of it
and it shares an answer with another reason.**
```json
{"questions": [{"id": "children", "text": "For children?"}, {"id": "ads", "text": "Ads?"},
               {"id": "chat", "text": "Chat?"}, {"id": "online", "text": "Online?"}],
 "contradictions": [{"when": {"online": ["no"], "chat": ["yes"]}, "why": "Chat needs it."}],
 "regions": [{"name": "N", "bands": ["3", "12"], "rows": [
   {"when": {"children": ["yes"], "ads": ["yes"]}, "band": "12"},
   {"when": {"children": ["yes"], "online": ["yes"]}, "band": "12"},
   {"when": {"chat": ["yes"]}, "notice": "Chat"}]}]}
```
- Input: `ask`, typing `yes` three times. That answers all but `online`, which `chat = yes` decides.
- Right: two reasons, `children = yes and ads = yes` and `children = yes and chat = yes`. Rule 6 of
  NOTES.md says "Every row that my answers set off is behind one of those reasons", and these answers
  set off row 2. README.md's "No row hides behind another" is only proved where the answers that
  match the row are enough to set it off.
- It did: give just the first. A developer who then takes out the ads is still rated 12, and only
  then hears about chat. `rate` does show row 2 if I add `online = yes`, which `ask` never asked.

**5. If `none` is the last option and not the first, a plan of two changes can take minutes.**

This prints 24 topics, each with a follow-up and two rows. Its one contradiction says that an app
for adults has something strong in it. That's 49 questions and 48 rows.
```python
import json
ts, qs, rows = [f"t{n}" for n in range(24)], [{"id": "adult", "text": "?"}], []
for t in ts:
    qs += [{"id": t, "text": "?", "options": ["mild", "strong", "none"]},
           {"id": t + "_often", "text": "?", "asked_if": {t: ["mild", "strong"]}}]
    rows += [{"when": {t: ["strong"], t + "_often": [often]}, "band": band}
             for often, band in [("no", "16"), ("yes", "18")]]
ban = {"when": {"adult": ["yes"], **{t: ["none", "mild"] for t in ts}}, "why": "Nothing is strong."}
print(json.dumps({"questions": qs, "contradictions": [ban],
                  "regions": [{"name": "N", "bands": ["3", "16", "18"], "rows": rows}]}))
```
- Input: `reach` with `adult = yes`, `t0 = strong` and `t0_often = yes`, which `rate` calls final at
  once, and the goals `{"at_most": {"N": "3"}}`.
- Right: change `adult` and `t0`, in a moment. With the options in the order `none, mild, strong`,
  it takes under 0.01 s. The ticket for `reach` allows "a few seconds at most" for a much larger job,
  and this is neither of the two slow cases that README.md gives for `reach`.
- It did: print nothing in 5 minutes, when I stopped it. With 16 topics it takes 1.4 s, and with 20
  it takes 32 s. The order `strong, mild, none` is slow too.
- The same order slows `rate` and `ask` on another table, which has no contradictions. Take 40 such
  topics, each asked if `game = yes`. Give five regions the bands 3 and 12, with a row for 12 for each
  topic that's strong and often, and one for each pair of topics that are both mild or strong. That's
  81 questions and 4,100 rows. Answer `game = yes`, `mild` for the last two topics and `none` for the
  rest. `rate` takes 77 s, against 0.5 s with `none` first, and `ask` takes 53 s. README.md's warning
  about tangled tables may cover this one, but it doesn't say that the order of options matters.

### For the owner to decide
- **`"band": null` beside a notice means the youngest band.** A blank cell in an exported table could
  give that. With it in the sample's Northland row for gambling, `check` says OK, and
  `gambling = real_money` gets a final 3. In goals, a `null` is refused.
- **`check` doesn't name a contradiction that can never hold,** as it does a row. Add
  `"location": ["yes"]` to the sample's first one. `check` says OK, and `online = no` with
  `chat = open` is no longer blocked.
- **A bare CR doesn't end a comment in an answers file.** With its line ends changed to CR,
  sample/brawler.txt is read as no answers at all, with no warning, and `reach` says `Change nothing`
  above its list of what to avoid. Without its first line, the comment, that file is refused.
- **`ask --answers` can't correct a finished interview.** If the ratings are final, it ends without
  reading a line, so a piped `chat = no` is ignored. The developer has to edit the file.
