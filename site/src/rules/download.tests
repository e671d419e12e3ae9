import unicode
import ./calendar { Day }
import ./draft { farthest }
import ./drawn { Hour, Wish, as_ranges, hours_from, place_at }
import ./fixtures { closes_at, elm_oak_and_ash, mill, open, pharmacy, sheet_of, today }
import ./hours { ClockTime, Hours }
import ./loading { loaded }
import ./schedule { Range, Scope }

// Equal schedules give the same hours on every day.
fn expect_round_trip(desk: Desk, day: Day = today) {
  file = for_editing(desk)
  restored = loaded(Desk(), file, "hours.csv", day)
  expect restored.stores == desk.stores and restored.places() == desk.places()
  expect for_editing(restored) == file
  expect loaded(restored, file, "hours.csv", day) == restored
  expect loaded(desk, file, "hours.csv", day) == desk
}

test "the download has every usual week, and then each place's changes" {
  changes: List<Text> = [
    "*,Pharmacy,range,Sat-Mon Wed,3/1/2027,3/31/2027,,5:15 pm",
    "Oak,,permanent,,2027-04-01,,12 am,12 am",
    "Ash,,once,,2027-03-28,,closed,",
  ]
  desk = loaded(Desk(), sheet_of(elm_oak_and_ash + changes), "hours.csv", today)
  expect for_editing(desk).replace("\r", "") == sheet_of([
    "Elm,,usual,Mon-Sat,,,9:00,21:00",
    "Elm,,usual,Sun,,,closed,",
    "Elm,Pharmacy,usual,Mon-Fri,,,8:00,18:00",
    "Elm,Pharmacy,usual,Sat-Sun,,,closed,",
    "Oak,,usual,,,,18:00,2:00",
    "Ash,,usual,,,,9:00,21:00",
    "Ash,Pharmacy,usual,,,,10:00,18:00",
    "Elm,Pharmacy,range,Mon Wed Sat-Sun,2027-03-01,2027-03-31,,17:15",
    "Ash,Pharmacy,range,Mon Wed Sat-Sun,2027-03-01,2027-03-31,,17:15",
    "Oak,,permanent,,2027-04-01,,0:00,0:00",
    "Ash,,once,,2027-03-28,,closed,",
  ])
}

type Week = [(Hour, Hour)?; 7]
type Pick = Int where 0 <= it < 4

type Step =
  | by_hand(Pick)
  | from_file(Pick, Pick)
  | withdraw(Pick)
  | withdraw_load
  | close_now(Bool, ClockTime)
  | new_counter(Week)

fn hours_of(week: Week) -> [Hours; 7] {
  var hours = [Hours.closed; 7]
  for at, day in week { hours[at] = hours_from(day) }

  hours
}

// There are few changes to pick from, so that the same one is often made twice.
test "the download brings back the same hours, whatever the editor has done" (
  weeks: [Week; 2],
  wishes: [Wish; 4],
  are_ranges: Bool,
  steps: [Step; 10],
) {
  var desk = Desk()
  desk.add_place(mill, hours_of(weeks[0]))
  desk.add_place(pharmacy, hours_of(weeks[1]))
  plans = (if are_ranges { as_ranges(wishes) } else { List.filled_by(4, at => wishes[at]) }).map(
    wish => wish.accepted().plan()
  )
  for step in steps {
    match step {
      :by_hand(at) => if desk.objection(plans[at], none) is none {
        _ = desk.publish(plans[at], none, today)
      }
      :from_file(one, other) => desk.publish_all([plans[one], plans[other]], "hours.csv", today)
      :withdraw(at) => desk.withdraw(desk.amendments.keys().get(at) else continue)
      :withdraw_load => desk.withdraw_load((desk.loads().first() else continue).load)
      :close_now(is_counter, time) => {
        place = place_at(is_counter)
        _ = desk.close_now(place, today + 1, time, today) catch :closed_already | :not_open_yet {
          continue
        }
      }
      :new_counter(week) => {
        desk.remove_place(pharmacy)
        desk.add_place(pharmacy, hours_of(week))
      }
    }
  }

  expect_round_trip(desk)
}

fn expect_name_kept(typed: Str) {
  name = Text(unicode.trim(typed))
  var desk = Desk()
  desk.add_place(mill, [open(8, 21); 7])
  for place in [Place { store: name }, Place { store: name, counter: name }] {
    // The form refuses a name that's blank or taken.
    desk.add_place(place, [open(9, 17); 7]) catch _ { return }
    _ = desk.publish(
      Plan { place, scope: :once(today + desk.amendments.size), adjustment: :closed },
      none,
      today,
    )
  }

  expect_round_trip(desk)
}

test "any name comes back from the download" (name: Text) { expect_name_kept(name) }

test "a name that means something in a spreadsheet, or here, comes back from the download" {
  expect_name_kept(each("*", "'*", "=A1", "'=A1", "+1", "007", "3-4", "a;b;c", "a,\"b\"", "Café"))
}

test "a download loads years later, even with the oldest and longest range that the form took" {
  var desk = Desk()
  desk.add_place(mill, [open(8, 21); 7])
  scope = Scope.range(Range { first: today - farthest, last: today + farthest })
  _ = desk.publish(
    Plan { place: mill, scope, weekdays: [:friday], adjustment: closes_at(19) },
    none,
    today,
  )
  expect_round_trip(desk, day: today + each(0, 1, 5_000))
}

test "a page with no stores gives a file that loads" { expect_round_trip(Desk()) }
