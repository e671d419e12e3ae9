// The desk's hours, as a spreadsheet that can be edited and loaded again.
import csv
import ./calendar { date_of }
import ./cells { days_cell, store_cell, time_cell }
import ./desk { Desk }
import ./draft { extent_of }
import ./hours { ClockTime }
import ./listing { lines_of }
import ./plan { Plan }
import ./sheet { Column, Kind }
import ./store { Place }

// The changes are in the order that they were applied, since that decides how they combine.
pub fn for_editing(desk: Desk) -> Text {
  var sheet = csv.Writer.for_people(',', [:words, :words])
  sheet.write_row(Column.all.map(column => Text(column.name)))
  for name, store in desk.stores {
    for place in store.places(name) {
      for line in lines_of(store.schedule_of(place.counter).week.map(hours => some(hours))) {
        sheet.write_row(
          place_cells(place)
            + [Kind.usual.name, days_cell(line.weekdays), "", ""]
            + time_cells(line.hours.time_of(:opening), line.hours.time_of(:closing))
        )
      }
    }
  }

  for _, made in desk.amendments { sheet.write_row(change_cells(made.plan)) }
  sheet.take_text()
}

fn change_cells(plan: Plan) -> List<Text> {
  (scope, wanted) = (plan.scope, plan.adjustment)
  kind = Kind.all.first_where(kind => kind.extent == extent_of(scope))
    else panic("each extent has a kind")
  days = if scope is :once(_) { "" } else { days_cell(plan.weekdays) }
  last = if scope is :range(range) { "{date_of(range.last)}" } else { "" }
  place_cells(plan.place)
    + [kind.name, days, "{date_of(scope.first())}", last]
    + time_cells(wanted.time_of(:opening), wanted.time_of(:closing))
}

fn place_cells(place: Place) -> List<Text> { [store_cell(place.store), place.counter else ""] }

// Only a day that's closed has neither time.
fn time_cells(opens: ClockTime?, closes: ClockTime?) -> List<Text> {
  if opens is none and closes is none { return ["closed", ""] }
  [opens.map(time_cell) else "", closes.map(time_cell) else ""]
}
