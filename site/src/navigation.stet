// Which tab is showing.

pub table Tab | label: Str {
  estimate    | "Estimate"
  classes     | "Classes"
  quotes      | "Agency terms"
  calendar    | "Calendar"
}

pub var tab = Tab.estimate

pub fn go_to(chosen: Tab) { @tab = chosen }
