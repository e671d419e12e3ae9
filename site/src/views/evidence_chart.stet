// Sets the published hours, the sales and a proposed change against one another, day by day.
import widgets/tabs
import ../chain
import ../now
import ../rules/calendar { weekday_of }
import ../rules/chart { Chart, Column, Lens, chart, days_for }
import ../rules/hours { Hours }
import ../rules/report { Report }
import ../rules/sales { Till }
import ../rules/schedule { Scope }
import ../rules/store { Place, Store }
import ../rules/words { short_date_text, time_text }

// `scope` decides which days are shown. It's the proposal's, so the chart holds still during edits.
pub view EvidenceChart(report: Report, place: Place, scope: Scope, store: Store, changed: Store) {
  var lens = Lens.every_day
  live days = days_for(@lens, report.day(), scope, now.today)
  live till = chain.tills.get(place) else Till()
  live reports = [report] + chain.desk.waiting_at(place).filter(other => other != report)
  live drawn = chart(@days, place.counter, store, changed, @till, @reports)

  <section class="evidence" aria-label="Evidence">
    <header>
      <tabs.Tabs
        id="lens"
        aria-label="Days to compare"
        items={Lens.all}
        selected={@lens}
        on.select={@lens = value}
      >
        view label(lens) {
          match lens {
            :every_day => "Every day"
            :same_weekday => "{weekday_of(report.day()).long}s"
            :year_ago => "A year ago"
          }
        }
      </tabs.Tabs>
      <Legend/>
    </header>
    <tabs.Panel id="lens">
      <div class="plot" role="img" aria-label="Hours and sales at {place.name()}, day by day">
        for tick in @drawn.ticks() {
          <span class="tick" style.top="{@drawn.depth(tick)}%">{time_text(tick)}</span>
        }
        for position, column in @drawn.columns {
          <DayColumn
            drawn={@drawn}
            column={column}
            is_labeled={@drawn.is_labeled(position)}
            is_subject={column.day == report.day()}
          />
        }
      </div>
      if @drawn.columns.all(column => column.takings is none) {
        <p class="no-sales muted">"There are no sales for these days."</p>
      }
      <details>
        <summary>"List these days"</summary>
        <ul class="figures">
          for column in @drawn.columns { <li>{column.text(now.today)}</li> }
        </ul>
      </details>
    </tabs.Panel>
  </section>
}

view Legend() {
  <ul class="legend">
    <li><i class="kept"></i>"Published"</li>
    <li><i class="sales"></i>"First to last sale"</li>
    <li><i class="removed"></i>"Would be cut"</li>
    <li><i class="added"></i>"Would be added"</li>
    <li><i class="pin"></i>"Report"</li>
  </ul>
}

// What's both published and proposed is drawn last, so only the difference shows of each.
view DayColumn(drawn: Chart, column: Column, is_labeled: Bool, is_subject: Bool) {
  <div
    class="day"
    class.subject={is_subject}
    class.today={column.day == now.today}
    data-tip={column.text(now.today)}
  >
    if column.proposed != column.published {
      <Band drawn={drawn} hours={column.published} class="removed"/>
      <Band drawn={drawn} hours={column.proposed} class="added"/>
    }
    <Band drawn={drawn} hours={column.published.within(column.proposed)} class="kept"/>
    if column.takings is some(:sold(sales)) {
      <i
        class="sales"
        style.top="{drawn.depth(sales.first).round_to(1)}%"
        style.bottom="{(100.0 - drawn.depth(sales.last)).round_to(1)}%"
      ></i>
    }
    if column.takings is some(:nothing) and column.published is :open(_) {
      <i class="unsold">"×"</i>
    }
    for at, minute in column.reported key at {
      <i class="pin" style.top="{drawn.depth(minute).round_to(1)}%"></i>
    }
    if is_labeled { <span class="date">{short_date_text(column.day)}</span> }
  </div>
}

view Band(drawn: Chart, hours: Hours, ...i) {
  if hours is :open(span) {
    <i
      ...
      style.top="{drawn.depth(span.opens).round_to(1)}%"
      style.bottom="{(100.0 - drawn.depth(span.closes)).round_to(1)}%"
    ></i>
  }
}
