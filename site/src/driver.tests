// The steps and readings that the page tests share. In a test, today is Monday 1 March 2027.
import test_tabs { BrowserTab, css, open_blank_tab, role }
import ./rules/barge
import ./rules/plan { Plan, from_json, to_json }

// Opening the page

pub fn open(plan: Plan) -> BrowserTab {
  tab = open_blank_tab()
  tab.resize(1400, 1000)
  tab.visit("/")
  tab.store(:unsent, "plan", to_json(plan))
  tab.reload()
  tab
}

pub fn open_barge() -> BrowserTab { open(barge.plan()) }

pub fn open_orders(plan: Plan = barge.due_in_april()) -> BrowserTab {
  tab = open(plan)
  tab.click(role(:tab, "Steel orders"))
  tab
}

// Changing the plan

// Selects each of these rows in turn, which also opens it.
pub fn select(tab: BrowserTab, names: [Str]) {
  for name in names { tab.click(css(".outline .name", text: name)) }
}

pub fn drag(tab: BrowserTab, name: Str, onto: Str) {
  tab.drag(css(".outline .name", text: name), css(".outline .name", text: onto))
}

// Types in each of a form's fields, which are given by their labels, and saves it.
pub fn fill(tab: BrowserTab, entries: [(Str, Str)]) {
  for (label, text) in entries { tab.type(label, text) }
  tab.click("Save")
}

// Fills in the form for a new piece, and leaves it open.
pub fn start_bracket(tab: BrowserTab) {
  tab.click("Add piece")
  tab.type("Name", "Bracket")
  tab.type("Weight (kg)", "100")
  tab.type("Thickness (mm)", "8")
}

pub fn delete_piece(tab: BrowserTab) {
  tab.click("Delete this piece")
  tab.click("Delete")
}

// Marks an order as placed today.
pub fn mark(tab: BrowserTab, steel: Str) {
  tab.click("Mark {steel} as ordered")
  tab.click("Save")
}

pub fn take_back(tab: BrowserTab, steel: Str) { tab.click("Mark {steel} as not ordered") }

// This and the next go to the Yard tab, and end at the steel orders.
pub fn toggle_saturdays(tab: BrowserTab) {
  tab.click(role(:tab, "Yard"))
  tab.click("The yard works on Saturdays")
  tab.click(role(:tab, "Steel orders"))
}

pub fn set_lead_time_for_a(tab: BrowserTab, days: Str) {
  tab.click(role(:tab, "Yard"))
  tab.type("Lead time for A", days)
  tab.press("enter")
  tab.click(role(:tab, "Steel orders"))
}

pub fn start_empty(tab: BrowserTab) { replace_by(tab, "Start an empty hull") }

pub fn load_tanker(tab: BrowserTab) { replace_by(tab, "Load the sample tanker") }

fn replace_by(tab: BrowserTab, menu_item: Str) {
  tab.click("Plan")
  tab.click(menu_item)
  tab.click("Replace")
}

// Files and storage

pub fn open_file(tab: BrowserTab, text: Str) {
  tab.add_file("plan.json", "application/json", text.bytes)
  tab.type(css(".toolbar input[type=file]"), "plan.json")
}

pub fn import_outline(tab: BrowserTab, contents: [u8]) {
  tab.add_file("outline.csv", "text/csv", contents)
  tab.type(css("#outline-file input"), "outline.csv")
}

pub fn download_outline(tab: BrowserTab) {
  tab.click("Plan")
  tab.click("Download outline")
}

// Saves the plan to a file, and returns that file's text.
pub fn plan_on_screen(tab: BrowserTab) -> Text {
  tab.click("Plan")
  tab.click("Save to a file")
  tab.downloads().last()?.text() else panic("it has just been downloaded")
}

pub fn saved(tab: BrowserTab) -> Text? { tab.stored(:unsent, "plan") }

pub fn saved_plan(tab: BrowserTab) -> Plan {
  from_json(saved(tab) else "") catch _ { panic("a plan is saved") }
}

// Another tab saves a plan, while this one is frozen and hears nothing. Returns what was stored.
pub fn save_unheard(tab: BrowserTab, plan: Plan) -> ignorable Text {
  tab.store(:unsent, "plan", to_json(plan), is_heard: false)
  to_json(plan)
}

// Reading the page

// The hull's weight, and how many pieces and stages it has.
pub fn hull(tab: BrowserTab) -> List<Text> { tab.texts(css("#hull-weight dd")) }

pub fn center(tab: BrowserTab) -> List<Text> { tab.texts(css("#hull-center dd")) }

pub fn outline(tab: BrowserTab) -> List<Text> { tab.texts(css(".outline .line")) }

pub fn hooks(tab: BrowserTab) -> List<Text> { tab.texts(css(".hooks > div")) }

// A long table has a blank row at each end, which stands for the rows that are out of sight.
pub fn rows(tab: BrowserTab) -> List<Text> { tab.texts(css("tbody tr")).filter(row => row != "") }

// The chart's heading, which says how much steel is still to order.
pub fn heading(tab: BrowserTab) -> Text {
  [text] = tab.texts(css(".weekly h2")) else panic("the steel orders have one chart")
  text
}

pub fn lines_to_cancel(tab: BrowserTab) -> List<Text> { tab.texts(css(".to-cancel li")) }

// The hull's weight before and after an import, and the weight to cancel.
pub fn preview_weights(tab: BrowserTab) -> List<Text> { tab.texts(css(".weights dd")) }

// The messages that are showing, each without the button that closes it.
pub fn toasts(tab: BrowserTab) -> List<Text> {
  tab.texts(css(".toast")).map(text => Text(text.strip_suffix(" ×") else text))
}
