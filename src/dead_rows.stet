// Finds the rows that no app could set off, because of follow-ups or the editors' bans. Such a row
// may be a slip that rates apps too young.
import ./completions { can_hold }
import ./questionnaire { Questionnaire }

// The positions of a region, and of one of its rows.
pub data DeadRow { region: Size, row: Size }

pub spec fn is_dead(place: DeadRow, form: Questionnaire) -> Bool {
  region = form.regions.get(place.region) else return false
  row = region.rows.get(place.row) else return false
  not can_hold(row.when, form)
}

// They're listed by region, and then by row.
pub fn of(form: Questionnaire) -> List<DeadRow> {
  claim every place: DeadRow { result.has(place) == is_dead(place, form) }
  claim terminates
  claim never panics except ["deep recursion"]

  any_app = completions.of(form, []).warmed_up()
  var found = List<DeadRow>()
  for region_index, region in form.regions {
    for row_index, row in region.rows {
      if any_app.solve(row.when) is none {
        found.push(DeadRow { region: region_index, row: row_index })
      }
    }
  }

  found
}
