// The page's frame. Its screens are told apart by the query string, so any static host can serve
// it.
import icons { Icon }
import site
import widgets/toasts
import widgets/tooltips
import ./views/queue { Queue }

const config = site.Config { base: "./" }

view Page(report: Int? = none) at "/" {
  <div class="shell">
    <header>
      <a class="brand" href="?"><Icon name={icons.clock}/>"Are These the Right Hours"</a>
      <nav>
        <a href="?" aria-current="page"><Icon name={icons.inbox}/>"Reports"</a>
      </nav>
    </header>
    <Queue chosen={report}/>
    <toasts.ToastList/>
    <tooltips.Tooltips delay={100ms}/>
  </div>
}
