// Which of the page's screens is showing.

pub table Screen | label: Str {
  drawing        | "Drawing"
  measurements   | "Measurements"
  corrections    | "Corrections"
  sheet          | "Toolroom sheet"
  customer       | "Customer’s copy"
}

pub var current = Screen.corrections

pub fn show(screen: Screen) { @current = screen }
