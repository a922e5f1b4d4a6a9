# Age Rating Interview

Works out an app's age rating in several regions from one adaptive questionnaire. From partial
answers it gives each region's lowest and highest possible rating, and a next question. It skips the
questions that can no longer affect a rating or a content notice. It finishes with the ratings, the
notices, and the answers that keep the app out of each younger band.

It's a Stet library, with a small command that drives it.

## The command
Build it with `stet build`. The regions in the sample are made up.

    tmp/main check sample/store.json                     # look for mistakes in a questionnaire
    tmp/main ask sample/store.json                       # hold the interview
    tmp/main rate sample/store.json sample/brawler.txt   # report on a file of answers

The last of those begins:

    Northland: 16 (final)
      Notices: Open chat, Violence
      Kept out of 3 by:
        violence = yes
        chat = open
      Kept out of 7 by:
        violence_intensity = strong
        chat = open
      Kept out of 12 by:
        violence_intensity = strong and violence_context = realistic

Each line under "Kept out of" is enough by itself.

A file of answers has one `QUESTION = OPTION` on each line, and comment lines start with `#`. Two
different answers to one question are a contradiction. In `ask`, type an option to answer,
`QUESTION = OPTION` to correct any answer, or `QUESTION =` to withdraw one. It saves nothing, but
prints your answers when it ends, and `--answers FILE` starts from such a list.

The exit code is 0 for final ratings, 1 for contradictory answers, 2 for bad input and 3 for an
interview that isn't finished.

## The questionnaire
```json
{
  "questions": [
    {"id": "violence", "text": "Does the app show violence?"},
    {"id": "intensity", "text": "How intense is it?", "options": ["mild", "strong"],
     "asked_if": {"violence": ["yes"]}},
    {"id": "online", "text": "Does the app connect to the internet?"},
    {"id": "chat", "text": "Does it have open chat?"}
  ],
  "contradictions": [
    {"when": {"online": ["no"], "chat": ["yes"]}, "why": "Chat needs an internet connection."}
  ],
  "regions": [
    {"name": "Northland", "bands": ["3", "7", "12"], "rows": [
      {"when": {"intensity": ["mild"]}, "band": "7"},
      {"when": {"intensity": ["strong"]}, "band": "12", "notice": "Violence"},
      {"when": {"chat": ["yes"]}, "notice": "Open chat"}
    ]}
  ]
}
```
- `options` are "no" and "yes" unless you list others.
- A condition (`asked_if` or `when`) holds if each question in it has one of the options listed.
  `asked_if` makes a question a follow-up, and can only name earlier questions.
- `bands` go from youngest to oldest. An app gets the oldest band of the rows that hold, and all of
  their notices. No row lowers a rating, so for a context that excuses something, leave that context
  out of the harsher row.

## The library
`interview.assess` takes a questionnaire and the answers so far, and keeps no state. Results refer to
questions, options and bands by position. From a module in src/:

```stet
import ./answer_lines
import ./interview
import ./questionnaire

pub fn status(questionnaire_json: Str, answers_text: Str) -> Text {
  form = questionnaire.parse(questionnaire_json)
  match interview.assess(form, answer_lines.parse(form, answers_text)) {
    :blocked(contradictions) => "Contradictions: {contradictions.size}"
    :open(_outlooks, next) => form.questions[next].text
    :final(ratings) => form.regions[0].bands[ratings[0].band]
  }
}
```
`answers.correcting` and `answers.withdrawing` change a list of answers, and `report.describe` puts
an assessment into words.

The next question is a follow-up of an answered question if one matters, and otherwise the question
that bears on the most undecided bands and notices. That's a rule of thumb, and doesn't promise the
shortest interview.

Ranges are exact, which takes a search. With 201 questions and 4,000 rows in 10 regions, a question
takes about 40 ms and the final reasons about half a second. With three times that many, those are
0.3 s and 10 s. Tables that tangle dozens of questions together like a logic puzzle can take
exponentially longer.

## What's proved, and what's only tested
These are proved of `interview.assess`, for every questionnaire and list of answers on which it
returns. A "way to finish" is one that keeps the given answers and has no contradiction.
- Every way to finish gets a rating within the range, and some way reaches each end of it. It gets
  every notice that's called certain, and none that isn't listed.
- If the ratings are final, every way to finish gives exactly those bands and notices.
- The order of the answers, and repeating one, change nothing in the result.
- The rating is blocked just when there's no way to finish. At least one group of given answers is
  then named. No app could have all of a group, and one could have all but any one of its answers.
- Each younger band has a reason. Each reason is a group of given answers that keeps any app out of
  that band, and wouldn't without any one of them.
- The next question applies to the app however the interview is finished.

The proofs and the code share the two short functions that say when a condition holds.

These are only tested, against a model that lists every possible app for small random questionnaires:
- When a condition holds, and that an undecided notice really could go either way.
- The next question is unanswered and can affect the outcome, and the interview ends.
- The named contradictions and reasons leave nothing else in the way, and a contradiction's cause.

Reading the files, the order of questions, the wording of reports and the command are tested by
examples. test/large.py holds whole interviews at the size above. It isn't proved that a call ends
without a panic. `assess` checks on every call that its answers are options of the questionnaire.
