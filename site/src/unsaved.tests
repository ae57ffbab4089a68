// The browser has no room for a change.
import test_tabs { BrowserTab, css, role, wait }
import ./driver { mark, open_orders }
import ./navigation { Tab }

with test_tabs

fn heading(tab: BrowserTab) -> Text { tab.texts(css(".weekly h2"))[0] }

fn alerts(tab: BrowserTab, words: Str) -> Bool {
  tab.texts(role(:alert)).any(alert => alert.contains(words))
}

fn is_warned(tab: BrowserTab) -> Bool { alerts(tab, "Save the plan to a file") }

// Toasts go by themselves, and anything else that can be dismissed is.
fn dismiss_all(tab: BrowserTab) {
  wait(10s)
  if tab.is_visible("Dismiss") { tab.click("Dismiss") }
}

fn toggle_saturdays(tab: BrowserTab) {
  tab.click(role(:tab, "Yard"))
  tab.click("The yard works on Saturdays")
  tab.click(role(:tab, "Steel orders"))
}

fn reload(tab: BrowserTab) {
  tab.reload()
  tab.click(role(:tab, "Steel orders"))
}

test "the warning that the plan isn't saved stays until a save succeeds" {
  set_time_limit(120s)
  tab = open_orders()
  expect not is_warned(tab)
  tab.set_storage_full(true)
  mark(tab, "20.000 t of A, 15 mm")
  dismiss_all(tab)
  expect is_warned(tab)
  wait(2m)
  expect is_warned(tab)
  mark(tab, "16.000 t of A, 12 mm")
  for (width, height) in [(375, 667), (1400, 1000)] {
    tab.resize(width, height)
    for it in Tab.all {
      tab.click(role(:tab, it.label))
      expect is_warned(tab)
    }
  }

  tab.click(role(:tab, "Steel orders"))
  tab.click("Download CSV")
  expect tab.downloads()[0].text().lines()[1..].map(row => row.cut_last(',').1 else "")
    == ["Bulkhead"]

  tab.set_storage_full(false)
  toggle_saturdays(tab)
  expect not is_warned(tab)
  reload(tab)
  expect heading(tab) == "4.000 t still to order, of 40.000 t"
}
