// The figures behind the chart: a report's day, and the same weekday in the weeks around it.
import fields
import ./calendar { Day }
import ./sales { Takings, Till }
import ./store { Store }
import ./words { day_text, hours_text, time_text }

pub data Comparable {
  day: Day,
  date: Text,
  published: Text,
  first_sale: Text,
  last_sale: Text,
  fits: Text,
}

pub Comparable is fields.Fields

const weeks_each_way = 4

// It has the days with sales data that are nearest to `day`, which for a day to come are the
// latest.
pub fn comparable_days(
  day: Day,
  counter: Text?,
  store: Store,
  changed: Store,
  till: Till,
  today: Day,
) -> List<Comparable> {
  known = till.keys()
    .filter(other => (other - day) % 7 == 0)
    .sorted_by(other => ((other - day).abs(), other))
  known[..min(known.size, 2 * weeks_each_way + 1)].sorted().map(other => {
    takings = till.get(other) else panic("the day came from the till")
    (published, proposed) = (store.shown(counter, other), changed.shown(counter, other))
    (first_sale, last_sale) = sale_times(takings)
    Comparable {
      day: other,
      date: day_text(other, today),
      published: hours_text(published),
      first_sale,
      last_sale,
      fits: fit_text(
        takings.misfit(published) == 0,
        proposed != published and takings.misfit(proposed) == 0,
      ),
    }
  })
}

fn sale_times(takings: Takings) -> (Text, Text) {
  :sold(sales) = takings else return ("None", "None")
  (time_text(sales.first), time_text(sales.last))
}

table fit_text(fits_published: Bool, fits_change: Bool) -> Str {
  true  | true  => "Both"
  true  | false => "Published hours"
  false | true  => "The change"
  false | false => "Neither"
}
