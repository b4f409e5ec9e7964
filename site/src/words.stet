// Puts numbers and lists into the page's words.
import ./rules/dimension { Answer, Limits }
import ./rules/span { Span }
import ./rules/trial { Setup }
import ./rules/units { Mm, Percent }

pub fn signed(amount: Mm) -> Text {
  if amount == 0 { return "{amount}" }
  if amount > 0 { "+{amount}" } else { "−{-amount}" }
}

pub fn span(sizes: Span) -> Text { "{sizes.lower} – {sizes.upper}" }

pub fn limits(given: Limits) -> Text { span(given.span()) }

pub fn answer(given: Answer) -> Text {
  match given {
    :refused => "Refused"
    :granted(granted) => "Granted {limits(granted)}"
  }
}

pub fn packing(shrinkage_change: Percent) -> Text {
  if shrinkage_change < 0 { "Pack harder" } else { "Pack less" }
}

pub fn series(items: [Text]) -> Text {
  last = items.last() else return ""
  if items.size == 1 { last } else { "{items[..items.size - 1].join(", ")} and {last}" }
}

pub fn cavities(numbers: [Int], setup: Setup) -> Text {
  if numbers.size == 1 { return "cavity {numbers[0]}" }
  if numbers.size == setup.cavities { return "all cavities" }
  "cavities {series(numbers.map(number => "{number}"))}"
}

pub fn title(setup: Setup) -> Text {
  if setup.part.is_blank() { "Unnamed part" } else { setup.part }
}

pub fn subtitle(setup: Setup) -> Text {
  parts: List<Text> = [
    setup.mold,
    "Trial T{setup.round}",
    setup.material,
    "{setup.cavities.with_noun("cavity", "cavities")} × {setup.shots.with_noun("shot", "shots")}",
  ]
  parts.filter(part => not part.is_blank()).join(" · ")
}

expect signed(0.05) == "+0.050" and signed(-0.05) == "−0.050" and signed(0) == "0.000"
expect cavities([3], Setup {}) == "cavity 3" and cavities([1, 2, 3, 4], Setup {}) == "all cavities"
expect cavities([1, 2, 4], Setup {}) == "cavities 1, 2 and 4"
expect subtitle(Setup { cavities: 1 }) == "Trial T1 · 1 cavity × 3 shots"
