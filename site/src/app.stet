// The page's frame. Its screens are told apart by the query string, so any static host can serve
// it. No view has an `at`, since that would tie the site to one folder.
import icons { Icon }
import router
import site
import widgets/dialog
import widgets/toasts
import widgets/tooltips
import ./chain
import ./views/queue { Queue }
import ./views/sales_data { SalesData }
import ./views/store_page { StorePage }
import ./views/stores { Stores }

const config = site.Config { base: "./" }

// What can't be undone is done only once the editor has been asked, and has said yes.
claim before chain.remove_place(_) { dialog.confirm returned true }
claim before chain.start_over(_) { dialog.confirm returned true }
claim before chain.forget_sales() { dialog.confirm returned true }
claim before chain.withdraw_load(_) { dialog.confirm returned true }

// Nor is a place closed now without a yes.
claim before chain.close_now(_, _, _) { dialog.confirm returned true }

// A message of success is shown only for a change that the browser has kept, or text that it
// copied.
claim before toasts.show(_, kind, _) {
  kind != :success
    or chain.publish returned true
    or chain.close_now returned true
    or chain.load_hours returned true
    or Clipboard.write returned true
}

type Screen = reports | stores | sales

view Page() {
  live screen = Screen.from_name(router.query("screen") else "") else :reports
  live report = router.query("report")?.to_int()
  live store = router.query("store") else ""

  <div class="shell">
    <header>
      <a class="brand" href="?"><Icon name={icons.clock}/>"Are These the Right Hours"</a>
      if chain.is_sample {
        <a class="badge wide-only sample" href="?screen=sales">
          "This is a sample chain. Use your own →"
        </a>
      }
      <nav>
        <a href="?" aria-current={if @screen == :reports { "page" }}>
          <Icon name={icons.inbox}/>"Reports"
        </a>
        <a href="?screen=stores" aria-current={if @screen == :stores { "page" }}>
          <Icon name={icons.store}/>"Stores"
        </a>
        <a href="?screen=sales" aria-current={if @screen == :sales { "page" }}>
          <Icon name={icons.receipt}/>"Sales"
        </a>
      </nav>
    </header>
    if chain.is_unreadable {
      <p class="alert warning" role="alert">
        "Some of what was saved in this browser couldn't be read, so it isn't shown here."
      </p>
    }
    match @screen {
      :reports => <Queue chosen={@report}/>
      :sales => <SalesData/>
      :stores => if chain.desk.stores.get(@store) is some(found) {
        <StorePage key={@store} name={@store} store={found}/>
      } else {
        <Stores/>
      }
    }
    <dialog.ConfirmDialog/>
    <toasts.ToastList/>
    <tooltips.Tooltips delay={100ms}/>
  </div>
}
