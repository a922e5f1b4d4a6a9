# Age Rating Interview

Works out an app's age rating in several regions from one adaptive questionnaire. From partial
answers it gives each region's lowest and highest possible rating, and a next question. It leaves out
the questions that can no longer affect a rating or a content notice. It finishes with the ratings,
the notices, and the answers that keep the app out of each younger band. For a developer who needs a
younger band, it works out the fewest answers to change.

It's a Stet library, with a small command that drives it.

## The command
Build it with `stet build`. The regions in the sample are made up.

    tmp/main check sample/store.json                     # look for mistakes in a questionnaire
    tmp/main ask sample/store.json                       # hold the interview
    tmp/main rate sample/store.json sample/brawler.txt   # report on a file of answers

The last of those begins:

    Northland: 16 (final)
      Notices: Open chat, Violence
      Kept out of 3 by:
        violence = yes
        chat = open
      Kept out of 7 by:
        violence_intensity = strong
        chat = open
      Kept out of 12 by:
        violence_intensity = strong and violence_context = realistic

Each line under "Kept out of" is enough by itself.

A file of answers has one `QUESTION = OPTION` on each line, and comment lines start with `#`. Two
different answers to one question are a contradiction. In `ask`, type an option to answer,
`QUESTION = OPTION` to correct any answer, or `QUESTION =` to withdraw one. It saves nothing, but
prints your answers when it ends, and `--answers FILE` starts from such a list. To stop early, end
the input with Ctrl-D. Ctrl-C prints nothing.

Type `skip` to put off the question that was asked, unless that's one of its options. The interview
goes on with the most useful of the others, and ends when none is left, even if your ratings aren't
final. `QUESTION = OPTION` still answers a skipped question, and `QUESTION =` takes the skip back.
Those that are still skipped follow your answers as comments, so `--answers` starts without them:

    # Skipped: violence

An answer to a follow-up doesn't settle its parents. It *counts* once the answers that count make it
sure to apply, and is set aside until then, though it can still be part of a contradiction. A report
of ranges or ratings begins with a line for each such answer:

    Set aside, as it may not apply: loot_boxes = no

The exit code is 0 for final ratings, 1 for contradictory answers, 2 for bad input and 3 for an
interview that isn't finished.

`check` names each row that no app could set off, because of follow-ups or the editors'
contradictions, and then exits with 1. `rate` and `ask` still accept such a questionnaire.

    North, row 2 can never hold: violence = no and intensity = mild or strong
    Not OK: 1 row can never hold

### Reaching a younger rating
    tmp/main reach sample/store.json sample/brawler.txt sample/goals.json

The last file has the goals: the oldest band that you'll accept in a region, the notices that you
don't want there, and the questions whose answers must stay. Each part is optional, but there has to
be a band or a notice.

    {"at_most": {"Northland": "12"}, "without": {"Southport": ["Online chat"]}, "keep": ["violence_context"]}

The plan loses as few of your answers as it can, whether they change or stop applying. In a tie, it
favors your earlier answers: leaving one is best, then the nearest option (the earlier, if two are
equally near), and last withdrawing it. It ends with every region's range once you've followed it.

    Change violence_intensity from strong to mild
    Withdraw blood, which won't apply
    Change chat from open to friends_only
    Then Northland: 7, Westmark: Everyone, Southport: PG

The interview needn't be finished, and only answers that count take part. If a question with no such
answer could still break a goal, the plan has a line such as `Avoid language = strong`. If there's
no plan, it says `Out of reach, whatever the answers`, or names `keep` answers that prevent one.

Following a plan can reopen a parent question that your old answers had decided, even the parent of
a `keep` answer. It can also leave a set-aside answer to correct or withdraw, because that answer
starts to count or becomes a contradiction. The plan mentions neither, so run `rate` or `ask` on
your new answers.

The exit code is 0 for a plan, 3 for a plan with something to avoid and 4 for goals that are out of
reach. As with `rate`, it's 1 for contradictory answers and 2 for bad input, which includes keeping
a question that has no answer that counts.

## The questionnaire
```json
{
  "questions": [
    {"id": "violence", "text": "Does the app show violence?"},
    {"id": "intensity", "text": "How intense is it?", "options": ["mild", "strong"],
     "asked_if": {"violence": ["yes"]}},
    {"id": "online", "text": "Does the app connect to the internet?"},
    {"id": "chat", "text": "Does it have open chat?"}
  ],
  "contradictions": [
    {"when": {"online": ["no"], "chat": ["yes"]}, "why": "Chat needs an internet connection."}
  ],
  "regions": [
    {"name": "Northland", "bands": ["3", "7", "12"], "rows": [
      {"when": {"intensity": ["mild"]}, "band": "7"},
      {"when": {"intensity": ["strong"]}, "band": "12", "notice": "Violence"},
      {"when": {"chat": ["yes"]}, "notice": "Open chat"}
    ]}
  ]
}
```
- `options` are "no" and "yes" unless you list others.
- A condition (`asked_if` or `when`) holds if each question in it has one of the options listed.
  `asked_if` makes a question a follow-up, and can only name earlier questions.
- `bands` go from youngest to oldest. An app gets the oldest band of the rows that hold, and all of
  their notices. No row lowers a rating, so for a context that excuses something, leave that context
  out of the harsher row.
- A `null` is refused anywhere. If a row has no band, or no notice, leave that name out.
- No text can begin or end with an invisible character, which is one that Unicode calls
  default-ignorable, such as U+200B. But U+200C, U+200D, a variation selector or a tag character may
  end one, since words and emoji need them.
- Texts are compared exactly, so those that only look alike are different. Two notices can both show
  as "Violence" if one has an invisible character inside it, one of those allowed at its end, or a
  similar letter from another alphabet. The same goes for two ways of encoding an accent. `check`
  doesn't warn of that.

## The library
Add it to your project with `stet add PATH/TO/THIS/FOLDER editors/age_rating`. age_rating.stet lists
all that you can call. `assess` takes a questionnaire and the answers so far, and keeps no state.
Results refer to questions, options and bands by position. An open or final assessment ends with the
answers that were set aside.

```stet
import editors/age_rating

pub fn status(questionnaire_json: [u8], answers_text: Str) -> Text {
  form = age_rating.parse_questionnaire(questionnaire_json)
  match age_rating.assess(form, age_rating.parse_answers(form, answers_text)) {
    :blocked(contradictions) => "Contradictions: {contradictions.size}"
    :open(_outlooks, next, _set_aside) => form.questions[next].text
    :final(ratings, _set_aside) => form.regions[0].bands[ratings[0].band]
  }
}
```
`correcting` and `withdrawing` change a list of answers, and `describe` puts an assessment into
words. `assess` panics on an answer that the questionnaire doesn't have, so test one that you build
from outside input with `form.offers(answer)`. `find_dead_rows` lists the rows that can never hold.

To let people skip, keep a list of the skipped questions' positions, and ask the question that
`next_question(form, answers, skipped)` returns. If that's none, there's nothing to ask, and `assess`
says whether the answers are blocked, final or still open. `assess` and `describe` know nothing of
skips, so their next question may be a skipped one.

`reach` takes a questionnaire, the answers and the goals from `parse_goals`. It returns
`:plan(plan, set_aside)`, `:out_of_reach(keeping, set_aside)` or `:blocked(contradictions)`, which
`describe_advice` puts into words. A plan has its `changes`, the `pitfalls` to avoid and each
region's `outlooks`. `reach` fails with `InvalidGoals` if a `keep` question has no answer that
counts. Like `assess`, it panics on what the questionnaire doesn't have, so test goals that you
build yourself with `goals.are_about(form)`.

The next question is a follow-up of an answered question if one matters, and otherwise the question
that bears on the most undecided bands and notices. If contradictions tie several such questions
together, so that none can change alone, a lesser one may be asked first. That's a rule of thumb,
and doesn't promise the shortest interview. After a skip, a question is also asked if one of its
answers would narrow a range or settle a notice, so long as a row that still matters tests it or one
of its follow-ups.

Ranges are exact, which takes a search. With 201 questions and 4,000 rows in 10 regions, a question
takes about 40 ms and the final reasons about half a second. With three times that many, those are
0.3 s and 10 s. Tables that tangle dozens of questions together like a logic puzzle can take
exponentially longer. So can one that spells out every combination, including those of a question
that makes no difference: with 6,561 such rows, choosing a question takes over 20 s.

With up to 120 of those 201 questions skipped, a question takes about twice as long as with none.
One that needs a search for ties to the skipped ones can take half a second, and far longer if
contradictions reach into a chain of hundreds of follow-ups that are put off.

`check` makes one search for each row. Those 4,000 rows take about 0.1 s, and 4,000 rows about a
chain of follow-ups that's 300 deep take about 3 s.

`reach` takes under 0.1 s for a dozen changes with 201 questions and 4,000 rows, and about 0.2 s to
list what to avoid when nothing is answered. Finding the fewest changes is exponential at worst, and
it gets slow in two ways:
- **Very long plans.** Up to 40 changes took under half a second, 55 to 70 took up to 6 s, and 86
  took 30 s. Taking an app that has all 40 topics to every youngest band didn't end in a minute.
- **Many wide rows that overlap, and that your answers all set off.** Then even a dozen changes are
  slow: about 2 s for 40 rows that each test 8 questions picked at random, and over a minute for 80
  rows that test 12. Spelling out "any 7 of these 12" twice, in 1,584 rows, takes about 7 s.

Tables that are slow for `rate` are slow for `reach` too, since its ranges take the same searches.

## Limits
- Notices are in the order of their characters' codes, which isn't alphabetical for small or
  accented letters.
- A bare CR doesn't end a comment in an answers file.
- A right-to-left mark inside a text is refused.
- `check` names neither a contradiction that can never hold nor a gap in a table, and a gap means
  the youngest band.
- `ask --answers` reads no line if the ratings are already final.

## What's proved, and what's only tested
A "way to finish" answers every question that applies, keeps the answers that count and has no
contradiction. The first four lists are proved of `assess`, for every questionnaire and any answers
that it offers. The proofs are about the functions in src/, which those in age_rating.stet just
call. They cover results as data, so all that's printed is only tested.

**Answers that are set aside**
- An answer counts just when its question is sure to apply, given the answers that already count.
  So answers can't make each other count in a circle. Exactly the others are returned as set aside.
- If the answers are true of an app wherever their questions apply to it, every range covers that
  app, the next question applies to it, and a final rating and its notices are its own.

**Ratings and notices**
- Every way to finish gets a rating within the range, and some way reaches each end of it.
- Every way to finish gets each notice that's called certain, and none that isn't listed. For each
  undecided notice, one way gets it and another doesn't.
- Unless they're blocked, the ratings are final just when all ways to finish give the same bands and
  notices, and those are the ones that are reported.
- The order of the answers, and repeating one, change nothing in the result.

**The next question**
- It applies however the interview is finished. It has no answer yet, even one that's set aside, so
  an interview without corrections has at most one turn for each question. The answers that count
  don't decide it either.
- It can affect the outcome: there's a set of questions whose answers can change a band or a notice,
  and can't without this one. The exception is the parent, at any remove, of a follow-up that can
  affect it. That's asked only if the questions that are sure to apply can't change anything.
- A row that can still hold tests it, or one of its follow-ups. So a question that only the editors'
  contradictions mention is never asked.

**Contradictions and reasons**
- The rating is blocked just when no app could have all of the given answers, whether they count or
  not. At least one group of them is then named. No app could have all of a group, and one could
  have all but any one of its answers.
- Any two answers that can't both be true are named together, unless one is impossible by itself.
  If the answers that match one of the editors' contradictions can't all be true, some or all of
  them are named as a group.
- Each group has its true cause. If that's the editors' contradictions, any app with those answers
  would break one that's quoted, and each quote is of one that such an app could break.
- Withdrawing the named answers and their follow-ups leaves no contradiction.
- Each younger band has a reason. Each reason is a group of answers that count, which keeps any app
  out of that band, and wouldn't without any one of them.
- No row hides behind another. Take a row for an older band that holds in every way to finish, even
  if that's through contradictions. Some group of the answers that count sets it off, and wouldn't
  without any one of them. Some reason has only answers of that group, or their parents' answers
  that it implies. If the answers that match the row are enough to set it off, some reason has only
  those answers, or ones that they imply.
- Withdrawing a band's reasons and their follow-ups lets the app get that band or a younger one,
  unless no app can.

There can be exponentially many groups, so not all are named. One that's left out has an answer to a
named question, or to a follow-up of one. If it's a contradiction, it has at least three answers.

Every call of `assess` ends, and doesn't panic unless it runs out of stack or memory. How long it
takes isn't proved. That its answers are options of the questionnaire is checked on every call.

**Of `next_question`,** which also chooses the questions in `ask`, these are proved:
- It never returns a skipped question. If the next question of `assess` isn't skipped, it returns
  that one, and if the answers are blocked or final, it returns none.
- All that's said above of the next question holds, with two exceptions. A parent can be asked while
  a skipped question could still change the outcome. And after a skip, an *informative* question
  counts as one that can affect it. That's one that's sure to apply, has an answer that would narrow
  a range or settle a notice, and is tested, itself or through its follow-ups, by a row that could
  still raise a region's lowest band or give an undecided notice.
- If it returns none for open ratings, every informative question is skipped. Also, any two ways to
  finish that get different outcomes differ on a skipped question, or on a follow-up that a skipped
  question could rule out.
- Like `assess`, it always ends, and doesn't panic on answers that the questionnaire has.

**Of `reach`,** these are proved, for the answers that count:
- The plan can be followed: some app makes exactly its changes, avoids what it says, has the `keep`
  answers and meets the goals.
- No app that has the `keep` answers and meets the goals loses fewer answers, or loses as few and
  wins the tie.
- The plan never changes or withdraws a `keep` answer. One can still stop counting afterwards, if
  the changes reopen its parent.
- Take any app that has your answers as the plan leaves them, wherever their questions apply. It
  meets the goals just when it avoids what the plan says.
- The apps that follow the plan in that way are all within each range, and some reach each end of it.
- If the goals are out of reach, no app that has the named `keep` answers meets them, and one that
  had all but any one of them could. If it names none, no app at all meets them.
- It's blocked just when no app could have all of the given answers. Otherwise it fails just when a
  `keep` question has no answer that counts, and returns exactly the answers that are set aside.
- The order of the answers and goals, and repeating one, change nothing in the advice.
- Every call ends. That it doesn't panic is only tested.
- Goals that are accepted are those of their decoded JSON. The refusals are only tested.

**Around `assess`,** these are proved too:
- A questionnaire that's accepted has the questions, contradictions, bands, rows and notices of its
  decoded JSON, and there's a way to finish it. Decoding the JSON, accepting every good
  questionnaire and the other refusals are only tested.
- A row is listed as one that can never hold just when no app could set it off. `check` returns 1 if
  there's such a row, and otherwise 0. The list's order, and what `check` prints, are only tested.
- The lines of an answers file are accepted just when each is an answer, a comment or blank, and
  they give exactly the answers that they name. Splitting the file into lines is only tested.
- A line that's typed in `ask` answers, corrects, withdraws or skips just the question that it's
  about, and leaves the other answers and skips alone. Skipping changes no answer, and answering or
  withdrawing ends that question's skip. Any other line is refused. The question that a line replies
  to is never a skipped one. The rest of the loop around that, and what it prints, are only tested.
- `ask` reaches the step that prints your answers even if its input fails. What that prints is only
  tested.
- An assessment's exit code is 1 if no app could have all the answers, 3 if the outcome can still
  change, and otherwise 0. That the command exits with that code, or with 2 for bad input, is only
  tested.

The proofs and the code share the two short functions in src/conditions.stet that say when a
condition holds. Each has its own claim, and the model below doesn't use them. The proofs take the
claims of Stet's own library as given. One of those isn't proved there: that `sort_by`, which ranks
the questions, only asks for the keys of items in the list.

**Only tested,** against a model that lists every possible app for random questionnaires of up to
ten questions. Those have rows with a band, a notice or both, one to six bands in each region, and
awkward names.
- Notices are in the order of their characters' codes, without repeats.
- No quoted contradiction could be left out.
- The answers that are set aside are in the questionnaire's order without repeats. Leaving them out
  doesn't even change which of the useful questions is next, or which of the true reasons are given.
- No contradiction or reason is listed twice, or has the same answer twice.
- The rows that `check` names, with their order and wording, and its exit code.
- All that `rate` prints, with its names of regions, bands, notices and answers, and its exit code.
- The same for whole sessions of `ask`, with corrections, withdrawals, skips and typing slips. With
  nothing skipped, its report is that of `rate`. The tests of these two commands draw up to six
  questions.
- The question after some skips doesn't depend on the order of the answers or the skips, or on the
  answers that are set aside.
- All that `reach` prints, and its exit code. That covers the order of its lines, which rows and
  parts of rows it leaves out of what to avoid, and that its contradictions are those of `rate`.

**Tested by examples:** which of several useful questions comes first, that a reason names a parent
and not its follow-up, and the messages for bad input. test/large.py holds whole interviews, with and
without skips, makes plans and checks the rows, at the size above. test/orders.py times `rate` and
`reach` on questionnaires of up to 40 topics, with each topic's options in all six orders.
