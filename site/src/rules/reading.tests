import fields
import ./units { Mm }

data SteelCell is fields.Fields { size: SteelReading }
data ShotCell is fields.Fields { size: ShotReading }

// What the grid would keep of `text`, as a steel size.
fn taken(text: Str) -> Length? {
  cell = try fields.read<SteelCell>(Map.of([text], it => ("size", it)))
  steel_of(cell.size)
}

// The same as a shot, which is rounded for its limits.
fn shot_taken(text: Str, limits: Limits = Limits { lower: 0.001, upper: 10_000 }) -> Length? {
  cell = try fields.read<ShotCell>(Map.of([text], it => ("size", it)))
  limits.rounded(shot_of(cell.size))
}

test "exactly half a micron goes up, and less goes down, with no rounding on the way" {
  expect taken("20.0005") == some(20.001) and taken("20.0015") == some(20.002)
  expect taken("20.00049") == some(20) and taken("20.000499") == some(20)
  expect taken("19.9995") == some(20) and taken("19.999499") == some(19.999)
}

test "it's the rounded size that has to be above 0, and at most 10,000" {
  expect taken("0.0005") == some(0.001) and taken("10000.000499") == some(10_000)
  text = each("0", "0.000000", "0.000499", "-0.0004", "-0.0005", "10000.0005", "99999999999999")
  expect Entry.read(text) is some(:size(_) | :too_large(_))
  expect taken(text) is none and shot_taken(text) is none
}

test "a shot that would be rounded away from its limits to 0, or past 10,000, is refused" {
  expect shot_taken("0.001") == some(0.001) and shot_taken("10000") == some(10_000)
  expect shot_taken(each("0.0005", "0.000999", "10000.000001")) is none
}

test "a shot goes away from limits that it's outside, however far out it is" {
  limits = Limits { lower: 19.95, upper: 20.05 }
  expect shot_taken("20.1501", limits: limits) == some(20.151)
  expect shot_taken("19.8999", limits: limits) == some(19.899)
  expect shot_taken("20.150000", limits: limits) == some(20.15)
  expect shot_taken("20.049999", limits: limits) == some(20.05)
}

test "a seventh decimal is refused, even if it's a zero" {
  text = each("20.0012345", "20.1000000", "20.{"1".repeat(30)}", "1e-7", "2.000001e-1")
  expect Entry.read(text) == some(:too_fine(text)) and taken(text) is none
  expect shot_taken(text) is none
}

type Microns = Int where 1 <= it < 10_000_000
type ThreeDigits = Int where 0 <= it <= 999

test "a size is rounded as it is by hand, by its fourth decimal alone" (
  microns: Microns,
  more: ThreeDigits,
) {
  extra = more.zero_pad(3).first_bytes(each(1..=3))
  goes_up = extra[0] >= '5'
  text = "{Mm.units(microns)}{extra}"
  expect taken(text)?.units == some(microns + Int(goes_up)) and shot_taken(text) == taken(text)
}

data Limit is fields.Fields { size: Length }

test "up to three decimals are read as a drawing's limit is, and zeros after them change nothing" (
  whole: i16,
  microns: ThreeDigits,
) {
  decimals = microns.zero_pad(3).first_bytes(each(0..=3))
  as_limit = fields.read<Limit>(Map.of([decimals], it => ("size", "{whole}.{it}")))?.size
  padded = "{whole}.{decimals.pad_end(each(0..=6), '0')}"
  expect taken(padded) == as_limit
  expect shot_taken(padded, limits: Limits { lower: 19.95, upper: 20.05 }) == as_limit
}

test "other ways to write a number are still read, and what isn't one still isn't" {
  expect taken(each(" 20.1 ", "+20.1", "020.1", "2.01E1", "201000000e-7")) == some(20.1)
  expect taken("20") == some(20) and taken(".5") == some(0.5)
  expect Entry.read(each("abc", ".", "20,1", "20.1mm", "1.2.3")) is none
}
