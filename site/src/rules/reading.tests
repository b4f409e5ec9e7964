import fields

data Cell is fields.Fields { size: Reading }

// What the grid would keep of `text`.
fn taken(text: Str) -> Length? {
  cell = try fields.read<Cell>(Map.of([text], it => ("size", it)))
  size_of(cell.size)
}

test "exactly half a micron goes up, and less goes down, with no rounding on the way" {
  expect taken("20.0005") == some(20.001) and taken("20.0015") == some(20.002)
  expect taken("20.00049") == some(20) and taken("20.000499") == some(20)
  expect taken("19.9995") == some(20) and taken("19.999499") == some(19.999)
}

test "it's the rounded size that has to be above 0, and at most 10,000" {
  expect taken("0.0005") == some(0.001) and taken("10000.000499") == some(10_000)
  text = each("0", "0.000000", "0.000499", "-0.0004", "-0.0005", "10000.0005", "99999999999999")
  expect Entry.read(text) == some(:out_of_range(text)) and taken(text) is none
}

test "a seventh decimal is refused, even if it's a zero" {
  text = each("20.0012345", "20.1000000", "20.{"1".repeat(30)}", "1e-7", "2.000001e-1")
  expect Entry.read(text) == some(:too_fine(text)) and taken(text) is none
}

type Microns = Int where 1 <= it < 10_000_000
type ThreeDigits = Int where 0 <= it <= 999

test "a size is rounded as it is by hand, by its fourth decimal alone" (
  microns: Microns,
  more: ThreeDigits,
) {
  extra = more.zero_pad(3).first_bytes(each(1..=3))
  goes_up = extra[0] >= '5'
  expect taken("{Mm.units(microns)}{extra}")?.units == some(microns + Int(goes_up))
}

data Limit is fields.Fields { size: Length }

test "up to three decimals are read as a drawing's limit is, and zeros after them change nothing" (
  whole: i16,
  microns: ThreeDigits,
) {
  decimals = microns.zero_pad(3).first_bytes(each(0..=3))
  as_limit = fields.read<Limit>(Map.of([decimals], it => ("size", "{whole}.{it}")))?.size
  expect taken("{whole}.{decimals.pad_end(each(0..=6), '0')}") == as_limit
}

test "other ways to write a number are still read, and what isn't one still isn't" {
  expect taken(each(" 20.1 ", "+20.1", "020.1", "2.01E1", "201000000e-7")) == some(20.1)
  expect taken("20") == some(20) and taken(".5") == some(0.5)
  expect Entry.read(each("abc", ".", "20,1", "20.1mm", "1.2.3")) is none
}
