// One tab has a form open while another replaces the whole plan.
import test_tabs { BrowserTab, css, open_tab, role, wait }
import ./driver { open_barge, select }

with test_tabs

fn start_bracket(tab: BrowserTab) {
  tab.click("Add piece")
  tab.type("Name", "Bracket")
  tab.type("Weight (kg)", "100")
  tab.type("Thickness (mm)", "8")
}

fn load_tanker(tab: BrowserTab) {
  tab.click("Plan")
  tab.click("Load the sample tanker")
  tab.click("Replace")
}

fn was_closed(tab: BrowserTab) -> Bool {
  tab.count(css("dialog[open]")) == 0 and tab.count(css(".toast"), showing: "whole plan") == 1
}

fn hull(tab: BrowserTab) -> List<Text> { tab.texts(css("#hull-weight dd")) }

test "a form closes with a message when another tab loads the sample" {
  set_time_limit(120s)
  first = open_barge()
  second = open_tab("/")
  if each(true, false) {
    start_bracket(first)
  } else {
    select(first, ["Fore block", "Deck"])
    first.click("Edit")
  }

  load_tanker(second)

  // Whoever did that was in the other tab, and may be a while coming back.
  wait(1m)
  expect was_closed(first) and hull(first) == ["550.1 t", "35 pieces in 13 stages"]
  expect second.count(css(".toast")) == 0
}

test "a form stays open, and can be saved, if another tab only moves a piece" {
  first = open_barge()
  second = open_tab("/")
  start_bracket(first)
  select(second, ["Aft block", "Bottom panel", "Keel"])
  second.type("Joined in", "Barge")
  first.click("Save")
  expect hull(second) == ["40.1 t", "5 pieces in 4 stages"] and first.count(css(".toast")) == 0
}
