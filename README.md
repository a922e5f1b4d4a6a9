# Age Rating Interview

This program works out an app's age rating in several regions from one questionnaire. An app store's
editors write the questions and each region's table, and a developer answers once for all regions.
It leaves out the questions that can no longer affect a rating or a content notice. It finishes with
the ratings, the notices, and the answers that keep the app out of each younger band.

It's a Stet library, with a small command that drives it.

## Holding an interview
This questionnaire is in sample/small.json. The regions in all the samples are made up.

```json
{
  "questions": [
    {"id": "violence", "text": "Does the app show violence?"},
    {"id": "intensity", "text": "How intense is it?", "options": ["mild", "strong"],
     "asked_if": {"violence": ["yes"]}},
    {"id": "online", "text": "Does the app connect to the internet?"},
    {"id": "chat", "text": "Does it have open chat?"}
  ],
  "contradictions": [
    {"when": {"online": ["no"], "chat": ["yes"]}, "why": "Chat needs an internet connection."}
  ],
  "regions": [
    {"name": "Northland", "bands": ["3", "7", "12"], "rows": [
      {"when": {"intensity": ["mild"]}, "band": "7"},
      {"when": {"intensity": ["strong"]}, "band": "12", "notice": "Violence"},
      {"when": {"chat": ["yes"]}, "notice": "Open chat"}
    ]}
  ]
}
```

Build the command with `stet build`. Then `ask` holds the interview. You'd normally type each answer
at its prompt, but here three are piped in:

```console
$ printf 'yes\nstrong\nno\n' | tmp/main ask sample/small.json
Type QUESTION = OPTION to correct an answer, or QUESTION = to withdraw it.
Type skip to put a question off.
[Northland: 3 to 12]
Does the app show violence? (violence = no / yes)
[Northland: 7 to 12]
How intense is it? (intensity = mild / strong)
[Northland: 12]
Does it have open chat? (chat = no / yes)

# Your answers
violence = yes
intensity = strong
chat = no

Northland: 12 (final)
  Notices: Violence
  Kept out of 3 by:
    violence = yes
  Kept out of 7 by:
    intensity = strong
```

The brackets show the lowest and highest ratings that are still possible. Each line under "Kept out
of" is a reason that's enough by itself. If your answers contradict each other, it names them, and
gives no rating until you correct one.

`ask` saves nothing, but it prints your answers when it ends, and `--answers FILE` starts from such
a list. To stop early, end the input with Ctrl-D, since Ctrl-C prints nothing.

Typing `skip` puts off the question that was asked, unless that's one of its options. You can still
answer it with `QUESTION = OPTION`, or take the skip back with `QUESTION =`. The interview ends when
no other question is left, even if the ratings aren't final. Skipped questions are listed after your
answers as comments, so `--answers` starts without them.

## Writing a questionnaire
- A question's `options` are "no" and "yes", unless you list others.
- A condition (`asked_if` or `when`) holds if each question in it has one of the options listed.
  `asked_if` makes a question a follow-up, and can only name earlier questions, its parents.
- Each of the `contradictions` lists answers that can't all be true of one app.
- A region's `bands` go from youngest to oldest. An app gets the oldest band of the rows that hold,
  and all of their notices. No row lowers a rating, so if a context excuses something, leave that
  context out of the harsher row.
- A `null` is refused anywhere. If a row has no band, or no notice, leave that name out.

`check` looks for mistakes. It also names each row that no app could set off, because of follow-ups
or contradictions, though the other commands accept such a row.

```console
$ tmp/main check sample/store.json
OK: 17 questions, 3 regions
```

## Rating a file of answers
`rate` gives the same report as `ask`, for a file that has one `QUESTION = OPTION` on each line.
Comment lines start with `#`, and two different answers to one question are a contradiction. If the
ratings aren't final, it shows their ranges and the next question.

```console
$ tmp/main rate sample/store.json sample/brawler.txt | head -2
Northland: 16 (final)
  Notices: Open chat, Violence
```

An answer to a follow-up doesn't settle its parents. It *counts* once the answers that count make it
sure to apply. Until then, the report lists it as *set aside*, and it only matters if it's part of a
contradiction.

## Reaching a younger rating
`reach` works out the fewest answers to change. Its last file has your goals: the oldest band that
you'll accept in a region, the notices that you don't want there, and the questions whose answers
must stay. Each part is optional, but there has to be a band or a notice.

```console
$ cat sample/goals.json
{"at_most": {"Northland": "12"}, "without": {"Southport": ["Online chat"]}, "keep": ["violence_context"]}
$ tmp/main reach sample/store.json sample/brawler.txt sample/goals.json
Change violence_intensity from strong to mild
Withdraw blood, which won't apply
Change chat from open to friends_only
Then Northland: 7, Westmark: Everyone, Southport: PG
```

The interview needn't be finished, and only answers that count take part. If a question with no such
answer could still break a goal, the plan has a line such as `Avoid language = strong`. If there's
no plan, it says that the goals are out of reach, and names any `keep` answers that are to blame.

## Exit codes
| Code | `ask` and `rate` | `reach` | `check` |
|-|-|-|-|
| 0 | The ratings are final. | There's a plan. | All is well. |
| 1 | The answers contradict each other. | The answers contradict each other. | A row can never hold. |
| 2 | The input is bad. | The input is bad, or a `keep` question has no answer that counts. | The input is bad. |
| 3 | The interview isn't finished. | The plan has something to avoid. | |
| 4 | | The goals are out of reach. | |

## The library
Add it to your project with `stet add PATH/TO/THIS/FOLDER editors/age_rating`. age_rating.stet lists
all that you can call. `assess` takes a questionnaire and the answers so far, and keeps no state.
Results refer to questions, options and bands by position.

```stet
import editors/age_rating

pub fn status(questionnaire_json: [u8], answers_text: Str) -> Text {
  form = age_rating.parse_questionnaire(questionnaire_json)
  match age_rating.assess(form, age_rating.parse_answers(form, answers_text)) {
    :blocked(contradictions) => "Contradictions: {contradictions.size}"
    :open(_outlooks, next, _set_aside) => form.questions[next].text
    :final(ratings, _set_aside) => form.regions[0].bands[ratings[0].band]
  }
}
```
- `correcting` and `withdrawing` change a list of answers, and `describe` puts an assessment into
  words. `find_dead_rows` lists the rows that can never hold.
- To let people skip, keep the skipped questions' positions, and ask the question that
  `next_question(form, answers, skipped)` returns, if any. `assess` and `describe` know nothing of
  skips, so their next question may be a skipped one.
- `reach` takes the goals from `parse_goals`, and `describe_advice` puts its result into words.
- A call panics on an answer or a goal that the questionnaire doesn't have. Test those that you
  build yourself with `form.offers(answer)` and `goals.are_about(form)`.

## Limits
- The choice of question is a rule of thumb, and doesn't promise the shortest interview.
- There can be exponentially many reasons and contradictions, so not all that overlap are named.
- `ask --answers` reads no line if the ratings are already final.
- `check` names neither a contradiction that can never hold nor a gap in a table, and a gap means
  the youngest band.
- Following a plan can reopen a parent question, even that of a `keep` answer, which then stops
  counting. It can also leave a set-aside answer to correct or withdraw. The plan mentions neither,
  so run `rate` or `ask` on your new answers.
- Notices are in the order of their characters' codes, which isn't alphabetical for small or
  accented letters.
- A bare CR doesn't end a comment in an answers file.
- A right-to-left mark inside a text is refused.
- No text can begin or end with an invisible character, which is one that Unicode calls
  default-ignorable, such as U+200B. But U+200C, U+200D, a variation selector or a tag character may
  end one, since words and emoji need them.
- Texts are compared exactly, and `check` doesn't warn of two that only look alike. They may differ
  in an invisible character, a letter from another alphabet or the encoding of an accent.

Ranges are exact and plans are as short as can be, so both take a search that's exponential at
worst. These times are for 201 questions and 4,000 rows in 10 regions, unless they say otherwise.
- A question takes about 40 ms, and the final reasons about half a second. At three times the size,
  they take 0.3 s and 10 s.
- With up to 120 questions skipped, a question takes about twice as long. One that's tied to the
  skipped ones can take half a second, and far longer if contradictions reach into a chain of
  hundreds of follow-ups that are put off.
- Tables that tangle dozens of questions like a logic puzzle are slow for `ask`, `rate` and `reach`.
  So is one that spells out every combination, including those of a question that makes no
  difference. With 6,561 such rows, a question takes over 20 s.
- `check` takes about 0.1 s, or 3 s if the rows are about a chain of 300 follow-ups.
- `reach` takes under 0.1 s for a dozen changes, and 0.2 s to list what to avoid when nothing is
  answered. Plans of up to 40 changes took under half a second, 55 to 70 took up to 6 s, and 86 took
  30 s. Taking an app with all 40 topics to every youngest band didn't end in a minute.
- `reach` is also slow if your answers set off many wide rows that overlap. A dozen changes took 2 s
  for 40 rows that each test 8 random questions, and over a minute for 80 rows that test 12.
  Spelling out "any 7 of these 12" twice, in 1,584 rows, took 7 s.

## What's proved, and what's only tested
These are proved of the library's results, for every questionnaire and any answers that it offers.
A "way to finish" answers every question that applies, keeps the answers that count and has no
contradiction.
- Every way to finish gets a rating within the range, and some way reaches each end of it. Unless
  they're blocked, the ratings are final just when all ways give the same bands and notices, and
  those are the ones that are returned.
- Exactly the answers that don't count are set aside. If your answers are true of an app wherever
  they apply to it, a final rating and its notices are that app's.
- The order of the answers and goals, and repeating one, change no assessment or plan.
- The next question applies and isn't answered or settled. It can affect the outcome, or it's the
  parent of a follow-up that can. After a skip, it may instead have an answer that would narrow a
  range or settle a notice. `next_question` never returns a skipped question, and only runs out
  early if the outcome can't change unless a skipped question or a follow-up of one does.
- The rating is blocked just when no app could have all the answers. Each group that's named is a
  contradiction, with its true cause and no needless answer. Any two answers that can't both be true
  are named together, unless one is impossible by itself.
- Each younger band has a reason, which keeps any app out of it and has no needless answer. So does
  each row for an older band that holds in every way to finish.
- Some app can follow a plan, and every app that does meets the goals. No app that has the `keep`
  answers and meets the goals loses fewer answers. Goals are only out of reach if there's no such
  app.
- A row is listed as one that can never hold just when no app could set it off.
- A questionnaire or goals that are accepted say what their decoded JSON says. A line of answers, or
  one that's typed in `ask`, is read as just what it names.
- `assess`, `next_question` and `reach` always end. The first two don't panic, unless they run out
  of stack or memory. That the answers are options of the questionnaire is checked on every call.

The proofs take the claims of Stet's own library as given, and one of those, about `sort_by`, isn't
proved there. They share a few short functions with the code, such as the two in src/conditions.stet
that say when a condition holds. `stet prove --list-claims` gives the exact claims.

The rest is only tested. What the commands print, their exit codes and whole sessions of `ask` are
compared with a slow model, which lists every possible app for random questionnaires of up to ten
questions, or six for `rate` and `ask`. Examples test decoding and refusing input, which useful
question comes first, and which overlapping reasons are listed. That `reach` doesn't panic is only
tested too, and so is speed, by the scripts in test/. `stet test --scripts` runs all the tests.
