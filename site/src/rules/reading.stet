// A steel size or a shot as it's typed or pasted, which may be finer than the micron that's kept.
import decimal
import ./units { Length, Mm, divide_rounded }

// Millimeters, as a measuring machine or a conversion from inches gives them.
type FineMm = Decimal(6)

// A number that isn't a size is still read, so that its refusal can say what's wrong with it.
pub type Entry = size(Length) | too_fine(Text) | out_of_range(Text)

type ShortEntry = Entry where it is not :too_fine(_), "can have six decimals at most"

// What a cell of the grid holds. The grid refuses any other entry, with the rule that it breaks.
pub type Reading = ShortEntry where it is :size(_), "must be above 0, and at most 10,000 mm"

pub Entry is Shown, FromText {
  misfit = "This isn't in the right format."

  fn text(self) -> Text {
    match self {
      :size(size) => "{size}"
      :too_fine(written) | :out_of_range(written) => written
    }
  }

  fn read(text: Str) -> Entry? {
    if decimal.read_entered(text, FineMm.places) is some(units) {
      return :size(rounded(FineMm.units(units)) else return :out_of_range(text))
    }

    written = try decimal.split(text)
    decimals = max(written.fraction.size, -written.scale())
    if decimals > FineMm.places { :too_fine(text) } else { :out_of_range(text) }
  }
}

// To the nearest micron, with exactly half going up. It's none if that isn't a length.
fn rounded(exact: FineMm) -> Length? { Length.of(try Mm.from_decimal(exact, :half_up)) }

pub fn reading_of(size: Length) -> Reading { :size(size) }

pub fn size_of(reading: Reading) -> Length {
  :size(size) = reading else panic("a reading is always a size")
  size
}
