// Converts between the weight and the length of paper. Weights are whole grams, and lengths are
// whole millimeters.

// Grams to the square meter.
pub type Gsm = Decimal(2)
pub type Grammage = Gsm where 20 <= it <= 200

pub type Width = Int where 100 <= it <= 5_000
pub type Weight = Int where 0 <= it <= 10_000_000_000
pub type Length = Int where 0 <= it <= 10_000_000_000_000

// A Gsm counts in hundredths, and a square meter is a million square millimeters. So width times
// length times a Gsm's units is this many times the weight.
pub const scale = 100_000_000

// Rounds down, so that paper is never taken to be longer than it is.
pub fn length_of(grams: Weight, width: Width, gsm: Grammage) -> Length {
  claim result * width * gsm.units <= grams * scale < (result + 1) * width * gsm.units

  grams * scale / (width * gsm.units)
}

// Rounds up, so that this weight is enough for the length.
pub fn weight_of(length: Length, width: Width, gsm: Grammage) -> Int {
  claim (result - 1) * scale < length * width * gsm.units <= result * scale

  length.mul_div(width * gsm.units, scale, :ceiling) else panic("a millimeter is a gram at most")
}

// Returns none if no newsprint could have these measures.
pub fn grammage_of(grams: Weight, width: Width, length: Length) -> Grammage? {
  Grammage.of(Gsm.units(try grams.mul_div(scale, width * length, :half_up)))
}

expect length_of(1_440_000, 1_600, 45) == 20_000_000
expect length_of(1_440_000, 1_600, 48) == 18_750_000
expect weight_of(20_000_000, 1_600, 45) == 1_440_000
expect weight_of(1, 1_600, 45) == 1
expect grammage_of(1_440_000, 1_600, 20_000_000) == 45
expect grammage_of(1_440_000, 1_600, 20_000) is none
expect grammage_of(1_440_000, 1_600, 0) is none

test "heavier paper is never longer" (grams: Weight, width: Width, a: Grammage, b: Grammage) {
  if a <= b {
    expect length_of(grams, width, b) <= length_of(grams, width, a)
  }
}

test "a weight comes back from its length" (grams: Weight, width: Width, gsm: Grammage) {
  expect weight_of(length_of(grams, width, gsm), width, gsm) == grams
}
