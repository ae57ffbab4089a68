// Which tab is open beside the outline.
import ./rules/units { Id }
import ./selection

pub table Tab | label: Str {
  assembly    | "Assembly"
  lifts       | "Lifts"
  schedule    | "Schedule"
  orders      | "Steel orders"
  yard        | "Yard"
}

pub var tab = Tab.assembly

pub fn open(wanted: Tab) { @tab = wanted }

// In a narrow window the tabs are below the outline, so a link to one has to scroll there too.
pub fn jump_to(wanted: Tab) {
  open(wanted)
  Window.scroll_to("details")
}

pub fn show_part(id: Id) {
  selection.select(id)
  jump_to(:assembly)
}
