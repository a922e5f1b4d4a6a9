// What a developer wants of their ratings, and the JSON that says so.
import json { Json }
import ./outlook { band_of, shows }
import ./questionnaire { Questionnaire, Row }
import ./repeats

// `keep` has the questions whose answers must stay. Order and repeats make no difference.
pub data Goals { at_most: List<BandGoal>, without: List<NoticeGoal>, keep: List<Size> }

// The region has to give this band or a younger one.
pub data BandGoal { region: Size, band: Size }

// The region mustn't give this notice.
pub data NoticeGoal { region: Size, notice: Text }

BandGoal is Ordered
NoticeGoal is Ordered

// Whether the questionnaire has each of these regions, bands, notices and questions.
pub fn Goals.are_about(self, form: Questionnaire) -> Bool {
  @at_most.all(
    goal => form.regions.get(goal.region) is some(region) and goal.band < region.bands.size
  )
    and @without.all(goal => {
      form.regions.get(goal.region) is some(region)
        and region.rows.any(row => row.notice == goal.notice)
    })
    and @keep.all(question => question < form.questions.size)
}

pub spec fn Goals.are_met_by(self, form: Questionnaire, app: [Int]) -> Bool {
  every index, region in form.regions {
    (every goal in @at_most {
      if goal.region == index { band_of(region.rows, app) <= goal.band }
    })
      and every goal in @without {
        if goal.region == index { not shows(region.rows, goal.notice, app) }
      }
  }
}

// They differ only in order and repeats.
pub spec fn Goals.are_like(self, other: Goals) -> Bool {
  (every goal: BandGoal { @at_most.has(goal) == other.at_most.has(goal) })
    and (every goal: NoticeGoal { @without.has(goal) == other.without.has(goal) })
    and every question: Size { @keep.has(question) == other.keep.has(question) }
}

pub fn Goals.in_order(self) -> Goals {
  claim result.are_like(self)

  var ordered = Goals {
    at_most: @at_most.sorted(),
    without: @without.sorted(),
    keep: @keep.sorted(),
  }

  ordered.at_most.dedup()
  ordered.without.dedup()
  ordered.keep.dedup()
  ordered
}

pub proof fn order_is_forgotten(a: Goals, b: Goals) {
  require a.are_like(b)

  claim a.in_order() == b.in_order()

  same_members_sorted(a.in_order().at_most, b.in_order().at_most, (x, y) => x < y)
  same_members_sorted(a.in_order().without, b.in_order().without, (x, y) => x < y)
  same_members_sorted(a.in_order().keep, b.in_order().keep, (x, y) => x < y)
}

// Whether an app that sets off this row of the region misses a goal.
pub fn Goals.are_broken_by(self, region: Size, row: Row) -> Bool {
  @at_most.any(goal => goal.region == region and row.band > goal.band)
    or @without.any(goal => goal.region == region and row.notice == goal.notice)
}

pub data InvalidGoals { message: Text }

data GoalsJson is Json {
  at_most: Map<Text, Text> = Map(),
  without: Map<Text, List<Text>> = Map(),
  keep: List<Text> = [],
}

// The goals are just what the developer wrote, with positions in place of names.
spec fn GoalsJson.says(self, wanted: Goals, form: Questionnaire) -> Bool {
  wanted.at_most.size == @at_most.size
    and (every index, entry in @at_most.entry_list() {
      wanted.at_most[index].is_named(entry.key, entry.value, form)
    })
    and (every name, notices in @without {
      every notice in notices {
        any goal in wanted.without { goal.is_named(name, notice, form) }
      }
    })
    and (every goal in wanted.without {
      any name, notices in @without {
        any notice in notices { goal.is_named(name, notice, form) }
      }
    })
    and wanted.keep.size == @keep.size
    and every index, id in @keep { form.questions.get(wanted.keep[index])?.id == id }
}

spec fn BandGoal.is_named(self, name: Text, band: Text, form: Questionnaire) -> Bool {
  form.regions.get(@region) is some(region)
    and region.name == name
    and region.bands.get(@band) == band
}

spec fn NoticeGoal.is_named(self, name: Text, notice: Text, form: Questionnaire) -> Bool {
  form.regions.get(@region) is some(region)
    and region.name == name
    and @notice == notice
    and any row in region.rows { row.notice == notice }
}

pub fn parse(form: Questionnaire, source: [u8]) -> Goals {
  file = json.decode_strict<GoalsJson>(source) catch e {
    // The error's usual text has * in place of a region's name.
    fail InvalidGoals { message: e.public_message() }
  }

  read(form, file)
}

fn read(form: Questionnaire, file: GoalsJson) -> Goals {
  claim if succeeds { file.says(result, form) and result.are_about(form) }

  var at_most = List<BandGoal>(), without = List<NoticeGoal>()
  for name, band in file.at_most { at_most.push(read_band(form, name, band)) }
  for name, notices in file.without { without.append(read_notices(form, name, notices)) }
  keep = read_keep(form, file.keep)
  if at_most.is_empty() and without.is_empty() {
    fail InvalidGoals { message: "the goals need a band in at_most, or a notice in without" }
  }

  Goals { at_most, without, keep }
}

fn read_band(form: Questionnaire, name: Text, band_name: Text) -> BandGoal {
  claim if succeeds { result.is_named(name, band_name, form) }

  region = find_region(form, "at_most", name)
  band = form.regions[region].bands.find(band_name)
    else fail invalid("at_most", "{json.quote(name)} has no band {json.quote(band_name)}")
  BandGoal { region, band }
}

fn read_notices(form: Questionnaire, name: Text, notices: [Text]) -> List<NoticeGoal> {
  claim if succeeds {
    result.size == notices.size
      and every index, goal in result { goal.is_named(name, notices[index], form) }
  }

  region = find_region(form, "without", name)
  refuse_repeats("without, {json.quote(name)}", notices)
  for notice in notices {
    if not form.regions[region].rows.any(row => row.notice == notice) {
      fail invalid("without", "{json.quote(name)} never gives the notice {json.quote(notice)}")
    }
  }

  notices.map(notice => NoticeGoal { region, notice })
}

fn read_keep(form: Questionnaire, ids: [Text]) -> List<Size> {
  claim if succeeds {
    result.size == ids.size
      and every index, question in result { form.questions.get(question)?.id == ids[index] }
  }

  refuse_repeats("keep", ids)
  var keep = List<Size>()
  for id in ids {
    question = form.questions.find_where(each => each.id == id)
      else fail invalid("keep", "there's no question {json.quote(id)}")
    keep.push(question)
  }

  keep
}

fn find_region(form: Questionnaire, place: Str, name: Text) -> Size {
  form.regions.find_where(region => region.name == name)
    else fail invalid(place, "there's no region {json.quote(name)}")
}

fn refuse_repeats(place: Str, names: [Text]) {
  if repeats.first_in(names) is some(at) { fail invalid(place, repeats.complaint(names[at])) }
}

fn invalid(place: Str, problem: Str) -> InvalidGoals {
  InvalidGoals { message: "{place}: {problem}" }
}
