// What one region's rating can still turn out to be.
import ./answers { Answer }
import ./completions { completes }
import ./conditions { Condition }
import ./questionnaire { Questionnaire, Row }
import ./search { Problem }

// Bands are positions in the region's list. Notices are in the order of their characters' codes,
// which isn't alphabetical for small or accented letters.
pub data Outlook {
  lowest: Size,
  highest: Size,
  certain_notices: List<Text>,
  undecided_notices: List<Text>,
}

pub fn Outlook.is_final(self) -> Bool { @lowest == @highest and @undecided_notices.is_empty() }

// The band that a table gives to a finished interview.
pub spec fn band_of(rows: [Row], picks: [Int]) -> Int {
  claim every row in rows {
    if row.when.holds(picks) { row.band <= result }
  }

  claim result == 0 or any row in rows { row.when.holds(picks) and row.band == result }

  last = rows.last() else return 0
  max(band_of(rows[..rows.size - 1], picks), if last.when.holds(picks) { last.band } else { 0 })
}

pub spec fn shows(rows: [Row], notice: Text, picks: [Int]) -> Bool {
  any row in rows { row.notice == notice and row.when.holds(picks) }
}

// Whether two finished interviews get the same band and the same notices from a table.
pub spec fn rates_alike(rows: [Row], a: [Int], b: [Int]) -> Bool {
  band_of(rows, a) == band_of(rows, b)
    and every notice: Text { shows(rows, notice, a) == shows(rows, notice, b) }
}

// Whether a finished interview gets what this outlook promised.
pub spec fn Outlook.covers(self, rows: [Row], picks: [Int]) -> Bool {
  @lowest <= band_of(rows, picks) <= @highest
    and (every notice in @certain_notices { shows(rows, notice, picks) })
    and every notice: Text {
      if shows(rows, notice, picks) {
        @certain_notices.has(notice) or @undecided_notices.has(notice)
      }
    }
}

// Every way to finish is within the outlook, some way reaches each end of its range, and each
// undecided notice can go either way.
pub spec fn is_exact(prospect: Outlook, rows: [Row], form: Questionnaire, given: [Answer]) -> Bool {
  (every picks: List<Int> {
    if completes(form, given, picks) { prospect.covers(rows, picks) }
  })
    and (any picks: List<Int> {
      completes(form, given, picks) and band_of(rows, picks) == prospect.lowest
    })
    and (any picks: List<Int> {
      completes(form, given, picks) and band_of(rows, picks) == prospect.highest
    })
    and every notice in prospect.undecided_notices {
      (any picks: List<Int> { completes(form, given, picks) and shows(rows, notice, picks) })
        and any picks: List<Int> {
          completes(form, given, picks) and not shows(rows, notice, picks)
        }
    }
}

pub spec fn are_exact(outlooks: [Outlook], form: Questionnaire, given: [Answer]) -> Bool {
  outlooks.size == form.regions.size
    and every index, region in form.regions { is_exact(outlooks[index], region.rows, form, given) }
}

spec fn is_undecided(notice: Text, rows: [Row], open: Problem) -> Bool {
  (any picks: List<Int> { open.allows(picks) and shows(rows, notice, picks) })
    and any picks: List<Int> { open.allows(picks) and not shows(rows, notice, picks) }
}

// The rows and the problem test only questions that the problem has.
pub spec fn can_search(rows: [Row], open: Problem) -> Bool {
  open.is_over(open.domains.size)
    and every row in rows { search.stays_within(row.when, open.domains.size) }
}

// `open` allows the ways in which the interview may still be finished, and `example` is one of
// them.
pub fn of(rows: [Row], open: Problem, example: List<Int>) -> Outlook {
  proved require open.allows(example), can_search(rows, open)

  claim every picks: List<Int> {
    if open.allows(picks) { result.covers(rows, picks) }
  }

  claim any picks: List<Int> { open.allows(picks) and band_of(rows, picks) == result.lowest }
  claim any picks: List<Int> {
    open.allows(picks) and band_of(rows, picks) == result.highest
  }

  claim every notice in result.undecided_notices { is_undecided(notice, rows, open) }

  var certain_notices = List<Text>(), undecided_notices = List<Text>()
  notices = notices_of(rows)
  for index, notice in notices {
    invariant every picks: List<Int> {
      if open.allows(picks) {
        every done in certain_notices { shows(rows, done, picks) }
          and every done in notices[..index] {
            if shows(rows, done, picks) { certain_notices.has(done) or undecided_notices.has(done) }
          }
      }
    }

    match chance_of(showing(rows, notice), open) {
      :certain => certain_notices.push(notice)
      :undecided => undecided_notices.push(notice)
      :impossible => {}
    }
  }

  Outlook {
    lowest: rate(rows, mildest(rows, open, example)),
    highest: rate(rows, harshest(rows, open, example)),
    certain_notices,
    undecided_notices,
  }
}

// The conditions that put an app in `band` or an older one.
pub fn reaching(rows: [Row], band: Int) -> List<Condition> {
  claim every condition in result {
    any row in rows { row.when == condition and row.band >= band }
  }

  claim every row in rows {
    if row.band >= band { result.has(row.when) }
  }

  claim every picks: List<Int> {
    if band > 0 {
      search.avoids(result, picks) == (band_of(rows, picks) < band)
    }
  }

  rows.filter(row => row.band >= band).map(row => row.when)
}

// The conditions that give an app this notice.
pub fn showing(rows: [Row], notice: Text) -> List<Condition> {
  claim every condition in result {
    any row in rows { row.when == condition and row.notice == notice }
  }

  claim every row in rows {
    if row.notice == notice { result.has(row.when) }
  }

  claim every picks: List<Int> {
    search.avoids(result, picks) == not shows(rows, notice, picks)
  }

  rows.filter(row => row.notice == notice).map(row => row.when)
}

fn rate(rows: [Row], picks: [Int]) -> Size {
  claim result == band_of(rows, picks)

  var band: Size = 0
  for row in rows {
    if row.when.holds(picks) { band = max(band, row.band) }
  }

  band
}

fn mildest(rows: [Row], open: Problem, example: List<Int>) -> List<Int> {
  proved require open.allows(example), can_search(rows, open)

  claim open.allows(result)
  claim every picks: List<Int> {
    if open.allows(picks) { band_of(rows, result) <= band_of(rows, picks) }
  }

  var best = example
  loop {
    band = rate(rows, best)
    if band == 0 { return best }
    best = open.solve(unwanted: reaching(rows, band)) else return best
  }
}

fn harshest(rows: [Row], open: Problem, example: List<Int>) -> List<Int> {
  proved require open.allows(example), can_search(rows, open)

  claim open.allows(result)
  claim every picks: List<Int> {
    if open.allows(picks) { band_of(rows, picks) <= band_of(rows, result) }
  }

  var worst = example, band = rate(rows, example)
  for index, row in rows {
    invariant open.allows(worst) and band == band_of(rows, worst)
    invariant every picks: List<Int> {
      every done in rows[..index] {
        if open.allows(picks) and done.when.holds(picks) { done.band <= band }
      }
    }

    if row.band <= band { continue }
    worst = open.solve(row.when) else continue
    band = rate(rows, worst)
  }

  worst
}

fn notices_of(rows: [Row]) -> List<Text> {
  claim every row in rows {
    if row.notice is some(notice) { result.has(notice) }
  }

  var notices = rows.filter_map(row => row.notice)
  notices.sort()
  notices.dedup()
  notices
}

type Chance = impossible | undecided | certain

// The chance that at least one of `triggers` holds when the interview is finished.
fn chance_of(triggers: [Condition], open: Problem) -> Chance {
  proved require open.is_over(open.domains.size), search.stay_within(triggers, open.domains.size)

  claim every picks: List<Int> {
    if open.allows(picks) and result is not :undecided {
      search.avoids(triggers, picks) == (result is :impossible)
    }
  }

  claim if result is :undecided {
    (any picks: List<Int> { open.allows(picks) and not search.avoids(triggers, picks) })
      and any picks: List<Int> { open.allows(picks) and search.avoids(triggers, picks) }
  }

  for trigger in triggers {
    if open.solve(trigger) is none { continue }
    return if open.solve(unwanted: triggers) is none { :certain } else { :undecided }
  }

  :impossible
}
