// Which tab is open beside the outline.
import ./rules/units { Id }
import ./store

pub table Tab | label: Str {
  assembly    | "Assembly"
  lifts       | "Lifts"
  schedule    | "Schedule"
  orders      | "Steel orders"
  yard        | "Yard"
}

pub var tab = Tab.assembly

pub fn open(wanted: Tab) { @tab = wanted }

pub fn show_part(id: Id) {
  store.select(id)
  @tab = :assembly
}
