// Which screen is open.

pub table Screen | label: Str {
  stall          | "Workshop"
  households     | "Households"
}

pub var current = Screen.stall

pub fn open(screen: Screen) { @current = screen }
