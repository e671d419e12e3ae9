import ./drawn { Shop, Wish, as_ranges }
import ./fixtures {
  desk_of, draft_of, elm_oak_and_ash, mill, mill_store, on, sheet_of, till_of, today, with_rows,
}
import ./preview { outlook }
import ./warnings { replacing_text }

fn preview_of(desk: Desk, rows: [Text], tills: Map<Place, Till> = Map()) -> LoadPreview {
  :ready(preview) = load_outlook(desk, tills, sheet_of(rows), today) else panic("it's refused")
  preview
}

fn notes(preview: LoadPreview) -> List<Text> {
  preview.lines.flat_map(line => {
    line.notes.map((note, places) => {
      "{line.number} {places.map(place => place.name()).join(", ")}: {note}"
    })
  })
}

test "what's new is counted apart from what's skipped" {
  desk = with_rows(Desk(), elm_oak_and_ash + ["Oak,,once,,2027-03-28,,closed,"])
  preview = preview_of(
    desk,
    elm_oak_and_ash[1..] + [
      "Yew,,usual,,,,9:00,17:00",
      "Yew,Deli,usual,,,,9:00,17:00",
      "Oak,Deli,usual,,,,19:00,21:00",
      "*,,once,,2027-03-28,,closed,",
      "*,deli,permanent,Sat,2027-04-01,,,20:00",
    ],
  )
  expect preview.stores == Count { added: 1, skipped: 3 }
  expect preview.counters == Count { added: 2, skipped: 1 }
  expect preview.changes() == Count { added: 5, skipped: 1 }
  expect preview.lines.map(line => line.text) == [
    "Every store: Closed all day · Sun, Mar 28",
    "Every Deli: Closes at 8 pm · Sat · From Apr 1",
  ]
}

test "a row gets the warnings that it would by hand, after the rows above it" (
  shop: Shop,
  given: [Wish; 5],
) {
  wishes = (given[..2] + as_ranges(given[2..])).map(wish => wish.accepted())
  var desk = shop.desk()
  for at, line in preview_of(desk, wishes.map(wish => wish.row())).lines {
    said = line.notes.keys()
    match outlook(desk, Map(), draft_of(wishes[at].plan()), none, today) {
      :ready(by_hand) => {
        replaces: List<Text> = if by_hand.warnings.replaces is some(day) {
          [replacing_text(day, today)]
        } else {
          []
        }

        expect said == Set.of(by_hand.warnings.notes + replaces).keys()
      }
      :blocked(why) => {
        expect said[0].starts_with("This wouldn't change what the store finder shows")
        expect said[1..].join(" ").starts_with(why.cut('.').1?.trim() else "")
      }
    }

    // A row that's given twice is published twice.
    desk = with_rows(shop.desk(), wishes[..at + 1].map(wish => wish.row()))
  }
}

test "a change that the sales go against, or that's too old for the form, is warned of" {
  desk = desk_of(mill_store())
  tills = Map.of([mill], place => (place, till_of(mill_store())))
  rows: List<Text> = ["Mill,,once,,2027-01-05,,,20:00", "Mill,,once,,2027-02-05,,,20:00"]
  expect notes(preview_of(desk, rows, tills: tills))
    == ["2 Mill: This goes against the sales of some of its days."]
  expect notes(preview_of(Desk(), elm_oak_and_ash + ["Oak,,once,,2022-02-24,,closed,"]))
    == ["7 Oak: This began over five years ago."]
}

const overridden = "This is skipped, and something newer overrides it on"

test "a skipped change is said to be overridden just where something newer has undone it" {
  rows: List<Text> = [
    "*,,range,,2027-03-01,2027-03-31,,20:00",
    "*,Pharmacy,permanent,,2027-05-03,,,17:00",
  ]
  older = with_rows(Desk(), elm_oak_and_ash + ["Oak,,once,,2027-03-09,,closed,"])
  desk = with_rows(with_rows(older, rows), [
    // These leave the closing times as they were.
    "Oak,,once,,2027-03-10,,17:00,",
    "Elm,,permanent,Sun,2027-03-01,,10:00,16:00",
    // These don't.
    "Ash,,range,,2027-03-20,2027-04-10,,22:00",
    "Ash,Pharmacy,permanent,Fri,2027-09-01,,,19:00",
    "Elm,,once,,2027-06-01,,closed,",
  ])
  expect notes(preview_of(desk, rows)) == [
    "2 Ash: {overridden} Sat, Mar 20 and later.",
    "3 Elm · Pharmacy: {overridden} Tue, Jun 1.",
    "3 Ash · Pharmacy: {overridden} Fri, Sep 3, 2027 and later.",
  ]
}

test "a change that was made again isn't overridden by what came between, but may be by a new row" {
  (one, other) = ("Ash,,once,,2027-03-05,,,19:00", "Ash,,once,,2027-03-05,,,20:00")
  desk = with_rows(Desk(), elm_oak_and_ash + [one, other, one])
  expect notes(preview_of(desk, [one, other])) == ["3 Ash: {overridden} Fri, Mar 5."]
  expect notes(preview_of(desk, [one, "Ash,,once,,2027-03-05,,,22:00"]))
    == ["2 Ash: {overridden} Fri, Mar 5."]
}
