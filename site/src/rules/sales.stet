// What the tills say about when a place was really open.
import json { Json }
import ./calendar { Day }
import ./hours { End, Hours, Minute, Span }

pub data Sales { first: Minute, last: Minute } where first <= last

pub type Takings = nothing | sold(Sales)
pub Takings is Json

// A day that's missing has no data, which isn't the same as selling nothing.
pub type Till = Map<Day, Takings>

// The last customer is still served a few minutes after closing.
pub const grace = 10

// An open store can go this long without a sale, at either end of the day.
pub const lull = 30

// A quiet store never quite fits its hours, but still fits the right ones better than the wrong.
// A longer lull than this is no longer put down to quiet. That's README.md's 90-minute rule: it
// counts against a time that a change moves out (`fall_short`), and at the day's other end it stops
// the page from saying that the sales fit (`miss_an_end`).
const long_lull = 90

fn Sales.start_late(self, span: Span) -> Bool { @first - span.opens > long_lull }

fn Sales.end_early(self, span: Span) -> Bool { span.closes - @last > long_lull }

// How badly the hours fit the sales, where 0 is a fit. A sale behind a locked door counts for more
// than a quiet evening, since only the second can really happen.
pub fn Takings.misfit(self, hours: Hours) -> Int {
  match (self, hours) {
    (:nothing, :closed) => 0
    (:sold(sales), :open(span)) =>
      edge_misfit(sales.first - span.opens) + edge_misfit(span.closes - sales.last)
    else => 7
  }
}

fn edge_misfit(minutes_inside: Int) -> Int {
  if minutes_inside < -grace { return 3 }
  if minutes_inside > long_lull { 2 } else if minutes_inside > lull { 1 } else { 0 }
}

// Whether a change leaves a sale well outside a time that it moves. That's against it even if the
// hours that it replaces fit no better.
pub fn Takings.rule_out(self, before: Hours, after: Hours) -> Bool {
  (:sold(sales), :open(span)) = (self, after) else return false
  End.all.any(end => {
    outside = if end == :opening { span.opens - sales.first } else { sales.last - span.closes }
    outside > lull and before.time_of(end) != after.time_of(end)
  })
}

// Whether a change lengthens a day to well beyond its sales, at either end. That's against it too,
// even if the hours that it replaces shut a sale out.
pub fn Takings.fall_short(self, before: Hours, after: Hours) -> Bool {
  (:sold(sales), :open(span)) = (self, after) else return false
  (starts_late, ends_early) = (sales.start_late(span), sales.end_early(span))
  :open(was) = before else return starts_late or ends_early
  (starts_late and span.opens < was.opens) or (ends_early and span.closes > was.closes)
}

// Whether a change adds time to a day whose sales fall well short of either end, moved or not.
pub fn Takings.miss_an_end(self, before: Hours, after: Hours) -> Bool {
  (:sold(sales), :open(span)) = (self, after) else return false
  after.go_outside(before) and (sales.start_late(span) or sales.end_early(span))
}

fn half_hour_before(minute: Int) -> Int { minute.floor_div(30) * 30 }

fn half_hour_after(minute: Int) -> Int { minute.ceil_div(30) * 30 }

// The hours that the sales point to. A published time is kept if it fits, and any other is rounded
// to the half hour. Returns none if no day could have such hours.
pub fn Takings.suggest(self, published: Hours) -> Hours? {
  claim if result is some(hours) { @misfit(hours) == 0 }
  claim if @misfit(published) == 0 { result == published }

  :sold(sales) = self else return Hours.closed
  var opens = half_hour_before(sales.first + grace), closes = half_hour_after(sales.last - grace)
  if published is :open(span) {
    if edge_misfit(sales.first - span.opens) == 0 { opens = span.opens }
    if edge_misfit(span.closes - sales.last) == 0 { closes = span.closes }
  }

  Hours.spanning(opens, closes)
}
