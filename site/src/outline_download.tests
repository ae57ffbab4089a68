import test_tabs { css }
import ./driver { download_outline, fill, open_barge, select }
import ./rules/barge
import ./rules/plan { to_json }

with test_tabs

test "the outline is downloaded with all thirteen columns" {
  tab = open_barge()
  download_outline(tab)
  expect tab.downloads()[0].name == "Barge outline.csv"
  expect tab.downloads()[0].body.starts_with("\u{feff}")
  expect tab.downloads()[0].text().lines() == [
    "Name,Joined in,Days,Weight (kg),Grade,Thickness (mm),X,Y,Z,Length,Breadth,Height,Shape",
    "Barge,,5,,,,,,,,,,",
    "Aft block,Barge,3,,,,,,,,,,",
    "Bottom panel,Aft block,2,,,,,,,,,,",
    "Keel,Bottom panel,,10000,A,12.0,2.00,0.00,0.00,4.00,2.00,0.00,square",
    "Bilge,Bottom panel,,6000,A,12.0,6.00,2.00,1.00,4.00,2.00,0.00,square",
    // The writer quotes a row that has a minus sign.
    `"Bulkhead","Aft block","","4000","AH36","10.0","10.00","-1.00","3.00","4.00","2.00","0.00","square"`,
    "Fore block,Barge,10,,,,,,,,,,",
    "Deck,Fore block,,20000,A,15.0,15.00,0.00,4.00,4.00,2.00,0.00,square",
  ]
}

test "it isn't downloaded while two parts share a name" {
  tab = open_barge()
  select(tab, ["Aft block", "Bottom panel", "Bilge"])
  tab.click("Edit")
  fill(tab, [("Name", "Keel")])
  download_outline(tab)
  expect tab.downloads().is_empty() and tab.has_text(css(".toast"), "“Keel”")
}

test "a tab that has missed another's change doesn't write a stale outline" {
  tab = open_barge()
  tab.store(:unsent, "plan", to_json(barge.plan()).replace("Deck", "Hatch"), is_heard: false)
  download_outline(tab)
  expect tab.downloads().is_empty() and tab.has_text(css(".toast"), "another tab")
  download_outline(tab)
  expect tab.downloads()[0].text().contains("Hatch")
}
