# Notes

## Open questions
None.

## Rules that must always hold
Rules 3 and 4 speak of all my answers. Ranges, questions, reasons and plans rest on those that
count, as rule 7 says.

1. However I finish the interview, my rating is within the range that I was shown, and both ends of
   that range can really happen.
2. A rating is final only when no unanswered question could change it, or any of its notices. Once
   that's so in every region, the interview is over.
3. The order of my answers and goals never changes the outcome, which answers are set aside, or
   `reach`'s report.
4. If my answers contradict each other, I get no rating, and I'm told which ones do, including every
   two that can't both be true. Larger groups that overlap needn't all be listed. An answered
   follow-up that its parent rules out is a contradiction, even if the answer is "no". If my answers
   don't contradict each other, I'm never blocked.
5. I'm only asked a question that applies to my app, isn't skipped, and can affect a rating or a
   notice. That goes for a report's next question too. One that my answers already settle isn't
   asked, even as a cross-check. After a skip, an *informative* question counts as able to affect
   them, and the interview never runs out of questions while one is left that isn't skipped. That's
   a question that's sure to apply, has an answer that would narrow a range or settle a notice, and
   is tested, itself or through its follow-ups, by a row that could still raise a region's lowest
   band or give an undecided notice.
6. For each younger band, I'm shown answers that I gave and that really keep the app out of it, with
   no bystanders among them. A row is set off if it holds however I finish, even if that's through
   contradictions. Each such row has a reason from a group of my answers that's just enough to set
   it off, though the reason may name a parent in place of its follow-up. Other reasons that overlap
   those needn't all be listed.
7. An answer to a question that isn't a follow-up always counts. One to a follow-up counts once the
   answers that count make it sure to apply, whether its parents are answered or the editors'
   contradictions decide them. Until then it's set aside: it's kept, I'm told so, and the ranges,
   notices, finality, reasons and next question are just what they would be without it. It's never
   asked again.
8. If my answers are true wherever their questions apply to my app, a final rating and its notices
   are my app's, whatever I said to follow-ups that don't apply.
9. Skipping never adds, changes or withdraws an answer of mine. While nothing is skipped, `ask` and
   `rate` give the same next question and the same report for the same answers.
10. `check` names a row just when no app could set it off.
11. Some app can follow the plan that `reach` gives, and every app that follows it, avoiding what it
    says, meets my goals. I'm told "out of reach" only when that's true.
12. A plan never loses a `keep` answer, and no app that has those and meets my goals loses fewer
    answers.

## Other rules that a user would notice
### Answers and contradictions
- Answers that are set aside can't make each other count, even if each would decide the other's
  parent. A report lists them first, in the questionnaire's order.
- One contradiction blocks every region, even one whose table doesn't use those answers. Correcting
  it can uncover another of three or more answers that it was hiding.
- Changing a parent to "no" also takes withdrawing its follow-ups.
- If the answers that match one of the editors' contradictions can't all be true, some or all of
  them are named as a group. A group only quotes the contradictions that it needs.
- Withdrawing the named answers, with their follow-ups, leaves no contradiction.

### Reasons
- Two interviews about one app may ask different questions, and so give different reasons for the
  same ratings and notices.
- A reason names the parent, and not a follow-up, if the parent alone is enough. A follow-up that
  sets off a row by itself is named as well, unless it can't be given without that parent's answer.
- If several groups of my answers would set off a row, those that the row names are tried first, and
  earlier answers are preferred.
- Withdrawing the reasons that are listed for a band, with their follow-ups, makes the band possible
  again, unless no app can get it. Changing an answer, and not withdrawing it, may bring up a new
  reason.

### Questions and skips
- The next question is a follow-up of an answered question if one matters, and otherwise the one
  that bears on the most undecided bands and notices. If contradictions tie several together, so that
  none can change alone, a lesser one may be asked first.
- Of two questions that the editors' contradictions tie together, just one is asked, unless it's
  skipped. One that no table tests, either itself or through its follow-ups, is never asked.
- If only follow-ups that may not apply can change the outcome, their parent is asked to find out.
- A skip only changes the choice of question while the one that I'd otherwise get is skipped. Then
  an informative question is ranked with the others, and doesn't wait until they run out.
- A follow-up is put off with a skipped question for as long as that question's answer could rule it
  out. It isn't listed as skipped.
- An interview that runs out of questions before its ratings are final ends at once, with the ranges,
  no next question and exit code 3.
- `skip` is case-sensitive, and may have spaces around it.
- In `ask`, a line that's exactly an option of the question just asked is that answer, even if it
  looks like a correction or a withdrawal.
- `ask` prints my answers even if its input fails.

### The questionnaire
- A notice is shown whenever its row holds, whatever the final band is.
- `check` lists rows by region and then by row. A count in its last line has commas, as in
  "1,200 rows". A row's number doesn't.
- Ids, options and bands are case-sensitive. A questionnaire with an unknown or repeated name, an
  empty list of choices, a row with neither a band nor a notice, or no way to finish is refused.
  So is a text that's blank, isn't one line, or has any kind of space around it.
- The variation selectors that may end a text include Mongolian's, and the tag characters are
  U+E0001 and U+E0020 to U+E007F. If both ends of a text are invisible, the refusal names the first.

### Goals and plans
- An answer is lost if it changes or stops applying. Of the plans that lose the fewest, the one that
  favors my earlier answers wins: leaving one is best, then the nearest option (the earlier, if two
  are equally near), and last withdrawing it.
- A plan only tells me to avoid what would break a goal. It ends with every region's exact range
  once I've followed it.
- If goals are out of reach, each `keep` answer that's named is needed to put them there. None is
  named if no app at all meets them.
- In goals, an empty part or an empty list of notices is accepted, so long as there's a band or a
  notice somewhere. So is a region's oldest band, which every app meets. A `null` is refused.
- A region gives a notice if one of its rows has it, even a row that can never hold.
- Of several mistakes in the goals, just one is named. Of several `keep` questions with no answer
  that counts, it's the first in the questionnaire.
