// A steel size or a shot as it's typed or pasted, which may be finer than a micron.
import decimal
import ./dimension { Limits }
import ./units { FineLength, FineMm, Length, fine, nearest_length }

// A number that isn't a size is still read, so that its refusal can say what's wrong with it.
pub type Entry = size(FineMm) | too_fine(Text) | too_large(Text)

type ShortEntry = Entry where it is not :too_fine(_), "can have six decimals at most"

// What the grid's cells hold. It refuses any other entry, with the rule that it breaks.
pub type SteelReading = ShortEntry
  where it is :size(exact) and nearest_length(exact) is not none,
    "must be above 0, and at most 10,000 mm"

pub type ShotReading = ShortEntry
  where it is :size(exact) and FineLength.of(exact) is not none,
    "must be above 0, and at most 10,000 mm"

pub Entry is Shown, FromText {
  misfit = "This isn't in the right format."

  fn text(self) -> Text {
    match self {
      :size(exact) if exact.units % 1000 == 0 => decimal.text(exact.units / 1000, 3)
      :size(exact) => "{exact}"
      :too_fine(written) | :too_large(written) => written
    }
  }

  fn read(text: Str) -> Entry? {
    if decimal.read_entered(text, FineMm.places) is some(units) {
      return :size(FineMm.units(units))
    }

    written = try decimal.split(text)
    decimals = max(written.fraction.size, -written.scale())
    if decimals > FineMm.places { :too_fine(text) } else { :too_large(text) }
  }
}

pub fn steel_reading(size: Length) -> SteelReading { :size(fine(size)) }

pub fn shot_reading(entered: FineLength) -> ShotReading { :size(entered) }

pub fn steel_of(reading: SteelReading) -> Length {
  nearest_length(exact_of(reading)) else panic("a steel reading is near a length")
}

pub fn shot_of(reading: ShotReading) -> FineLength { exact_of(reading) }

fn exact_of(entry: Entry) -> FineMm {
  :size(exact) = entry else panic("a reading is always a size")
  exact
}

// Nothing is rounded on the way in.
pub proof fn six_decimals_are_read_exactly(exact: FineMm) {
  claim Entry.read("{exact}") == some(:size(exact))
}

// A number is refused just when it wouldn't be rounded to a length. A shot that's under 0.001 or
// over 10,000 is outside any limits, and so would go further out.
pub proof fn only_what_is_no_length_is_refused(exact: FineMm) {
  claim (SteelReading.of(Entry.size(exact)) is none) == (exact < 0.0005 or exact >= 10_000.0005)
  claim (ShotReading.of(Entry.size(exact)) is none) == (exact < 0.001 or exact > 10_000)
}

// A size that's already in whole microns is never moved by being written with six decimals.
pub proof fn padding_changes_nothing(size: Length, padded: FineMm, limits: Limits) {
  require padded.units == 1000 * size.units
  claim Entry.read("{padded}") == some(:size(fine(size)))
  claim steel_of(steel_reading(size)) == size and limits.rounded(fine(size)) == size
}

// A cell's text reads back as what it holds, so opening it or copying it loses no digit.
pub proof fn a_cell_keeps_its_size(entered: FineLength) {
  claim shot_of(shot_reading(entered)) == entered
  claim Entry.read("{shot_reading(entered)}") == some(:size(entered))

  // Whole microns are written with three decimals, which are read back as six.
  spec microns = entered.units / 1000
  prove decimal.read(decimal.text(microns, 3), 3) == some(microns)
  prove decimal.read(decimal.text(microns, 3), 6) == some(1000 * microns)
  prove decimal.read_entered(decimal.text(microns, 3), 6) == some(1000 * microns)
}
