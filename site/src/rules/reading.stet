// A steel size or a shot as it's typed or pasted, which may be finer than the micron that's kept.
import decimal
import ./dimension { Limits }
import ./units { Length, Mm }

// Millimeters, as a measuring machine or a conversion from inches gives them.
type FineMm = Decimal(6)

// A number that isn't a size is still read, so that its refusal can say what's wrong with it.
pub type Entry = size(Length) | too_fine(Text) | out_of_range(Text)

type ShortEntry = Entry where it is not :too_fine(_), "can have six decimals at most"

// What a cell of the grid holds. The grid refuses any other entry, with the rule that it breaks.
pub type Reading = ShortEntry where it is :size(_), "must be above 0, and at most 10,000 mm"

pub Entry is Shown, FromText {
  misfit = "This isn't in the right format."

  fn text(self) -> Text {
    match self {
      :size(size) => "{size}"
      :too_fine(written) | :out_of_range(written) => written
    }
  }

  fn read(text: Str) -> Entry? {
    if decimal.read_entered(text, FineMm.places) is some(units) {
      return :size(rounded(FineMm.units(units)) else return :out_of_range(text))
    }

    written = try decimal.split(text)
    decimals = max(written.fraction.size, -written.scale())
    if decimals > FineMm.places { :too_fine(text) } else { :out_of_range(text) }
  }
}

// To the nearest micron, with exactly half going up. It's none if that isn't a length.
fn rounded(exact: FineMm) -> Length? { Length.of(try Mm.from_decimal(exact, :half_up)) }

pub fn reading_of(size: Length) -> Reading { :size(size) }

pub fn size_of(reading: Reading) -> Length {
  :size(size) = reading else panic("a reading is always a size")
  size
}

// Every size with six decimals is taken at the nearest micron, unless that's out of range.
pub proof fn six_decimals_are_rounded(exact: FineMm) {
  claim match Entry.read("{exact}") {
    some(:size(size)) => -500 <= exact.units - 1000 * size.units < 500
    some(:out_of_range(_)) => exact < 0.0005 or exact >= 10_000.0005
    else => false
  }
}

// Rounding never passes a bad part, or fails a good one.
pub proof fn a_shot_is_judged_as_entered(exact: FineMm, limits: Limits) {
  claim if Entry.read("{exact}") is some(:size(size)) {
    limits.accepts(size) == (1000 * limits.lower.units <= exact.units <= 1000 * limits.upper.units)
  }
}

// A size that's already in whole microns is never moved by being written with six decimals.
pub proof fn padding_changes_nothing(size: Length, padded: FineMm) {
  require padded.units == 1000 * size.units
  claim Entry.read("{padded}") == some(:size(size))
}

// Editing one cell records its whole row again, and that mustn't move the others.
pub proof fn a_cell_keeps_its_size(size: Length) {
  claim size_of(reading_of(size)) == size
  claim Entry.read("{reading_of(size)}") == some(:size(size))

  // The cell shows three decimals, which are read back as six.
  prove "{reading_of(size)}" == "{size}"
  prove decimal.read_entered("{size}", 3) == some(size.units)
  prove decimal.read("{size}", 3) == some(size.units)
  prove decimal.read("{size}", 6) == some(1000 * size.units)
  prove decimal.read_entered("{size}", 6) == some(1000 * size.units)
}
