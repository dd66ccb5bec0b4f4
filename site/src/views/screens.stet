// Which screen is showing.

pub table Screen | label: Str {
  belongings     | "Belongings"
  policy         | "Policy"
  estimate       | "Estimate"
  payments       | "Payments"
  to_do          | "To do"
}

pub var current = Screen.belongings

pub fn show(screen: Screen) { @current = screen }
