// Steps and readings that the page tests share. In a test, today is Monday 1 March 2027.
import test_tabs { BrowserTab, css, open_blank_tab, role }
import ./rules/barge
import ./rules/plan { Plan, to_json }

pub fn open(plan: Plan) -> BrowserTab {
  tab = open_blank_tab()
  tab.resize(1400, 1000)
  tab.visit("/")
  tab.store(:unsent, "plan", to_json(plan))
  tab.reload()
  tab
}

pub fn open_barge() -> BrowserTab { open(barge.plan()) }

pub fn open_orders(plan: Plan = barge.due_in_april()) -> BrowserTab {
  tab = open(plan)
  tab.click(role(:tab, "Steel orders"))
  tab
}

// Marks an order as placed today.
pub fn mark(tab: BrowserTab, steel: Str) {
  tab.click("Mark {steel} as ordered")
  tab.click("Save")
}

// Selects each of these rows in turn, which also opens it.
pub fn select(tab: BrowserTab, names: [Str]) {
  for name in names { tab.click(css(".outline .name", text: name)) }
}

pub fn drag(tab: BrowserTab, name: Str, onto: Str) {
  tab.drag(css(".outline .name", text: name), css(".outline .name", text: onto))
}

pub fn outline(tab: BrowserTab) -> List<Text> { tab.texts(css(".outline .line")) }

// A long table has a blank row at each end, which stands for the rows that are out of sight.
pub fn rows(tab: BrowserTab) -> List<Text> { tab.texts(css("tbody tr")).filter(row => row != "") }

// Types in each of a form's fields, which are given by their labels, and saves it.
pub fn fill(tab: BrowserTab, entries: [(Str, Str)]) {
  for (label, text) in entries { tab.type(label, text) }
  tab.click("Save")
}

pub fn open_file(tab: BrowserTab, text: Str) {
  tab.add_file("plan.json", "application/json", text.bytes)
  tab.type(css(".toolbar input[type=file]"), "plan.json")
}

pub fn start_empty(tab: BrowserTab) {
  tab.click("Plan")
  tab.click("Start an empty hull")
  tab.click("Replace")
}

pub fn download_outline(tab: BrowserTab) {
  tab.click("Plan")
  tab.click("Download outline")
}

pub fn import_outline(tab: BrowserTab, contents: [u8]) {
  tab.add_file("outline.csv", "text/csv", contents)
  tab.type(css("#outline-file input"), "outline.csv")
}

// Another tab saves a plan, while this one is frozen and hears nothing. Returns what was stored.
pub fn save_unheard(tab: BrowserTab, plan: Plan) -> ignorable Text {
  tab.store(:unsent, "plan", to_json(plan), is_heard: false)
  to_json(plan)
}
