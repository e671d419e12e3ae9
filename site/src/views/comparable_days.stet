import extra/data_table { column }
import ../chain
import ../now
import ../rules/calendar { Day, weekday_of }
import ../rules/comparable { comparable_days }
import ../rules/sales { Till }
import ../rules/store { Place, Store }

pub view ComparableDays(day: Day, place: Place, store: Store, changed: Store) {
  live till = chain.tills.get(place) else Till()
  live rows = comparable_days(day, place.counter, store, changed, @till, now.today)
  live columns = [
    column("date", "Day", sortable: false),
    column("published", "Published", sortable: false),
    column("first_sale", "First sale", sortable: false),
    column("last_sale", "Last sale", sortable: false),
    column("fits", "The sales fit", sortable: false),
  ]
  live table = data_table.table(@rows, row => "{row.day}", @columns)

  <section class="panel comparable">
    <h3>"Comparable {weekday_of(day).long}s at {place.name()}"</h3>
    <data_table.Table
      table={@table}
      label="Comparable days"
      empty="There are no sales for this place yet."
      cards={false}
    >
      view cell(row, field) {
        match field {
          "date" => if row.day == day {
            <strong class="reported">{row.date}</strong>
          } else {
            {row.date}
          }
          "fits" => <span
            class="status"
            class.warning={row.fits == "The change"}
            class.success={row.fits == "Published hours"}
          >
            {row.fits}
          </span>
          else => "{@table.cell_text(row, field)}"
        }
      }
    </data_table.Table>
  </section>
}
