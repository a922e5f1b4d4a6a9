type Question = Int where 0 <= it < 8

test "the cost is exact up to the limit, and never too high" (
  groups: List<(Question, Question, Question)>,
  limit: Question,
) {
  all = groups.map(((a, b, c)) => [a, b, c].map(question => Answer { question, option: 0 }))
  var fewest = 8
  for subset in 0..256 {
    lost = List.filled_by(8, question => ((subset >> question) & 1) == 1)
    if all.all(clash => clash.any(answer => lost[answer.question])) {
      fewest = min(fewest, lost.count(is_lost => is_lost))
    }
  }

  expect min(fewest, limit + 1) <= cost(all, limit) <= fewest
}
