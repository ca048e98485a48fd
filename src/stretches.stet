// How much longer a trip may become, as an exact fraction.

// The factor `numerator / denominator`, which is at least 1.
pub type Stretch { pub readonly numerator: Int, pub readonly denominator: Int }
  where 1 <= denominator <= numerator

pub data BadStretch { numerator: Int, denominator: Int }

BadStretch is Shown {
  fn text(self) -> Text {
    "{@numerator}/{@denominator} isn't a stretch, which needs 1 <= denominator <= numerator"
  }
}

// `Stretch.new(3, 2)` lets a trip grow by half, and `Stretch.new(1)` keeps every distance as it is.
// A factor below 1 is refused, since not even the whole graph could meet it.
pub fn Stretch.new(numerator: Int, denominator: Int = 1) -> Stretch fails BadStretch {
  claim succeeds == (1 <= denominator <= numerator)
  claim if succeeds {
    result.numerator == numerator and result.denominator == denominator
  }

  if not 1 <= denominator <= numerator { fail BadStretch { numerator, denominator } }
  Stretch { numerator, denominator }
}

// The longest acceptable detour for an edge of this length.
pub fn Stretch.limit(self, length: Int) -> i128 {
  require length >= 0
  claim result == scaled(length, @numerator, @denominator)

  i128(length) * @numerator / @denominator
}

// A length times a factor. Lengths are whole numbers, so rounding down loses nothing: `d <= result`
// exactly when `d * denominator <= length * numerator`.
pub spec fn scaled(length: Int, numerator: Int, denominator: Int) -> Int {
  opaque

  require denominator >= 1
  claim result * denominator <= length * numerator < (result + 1) * denominator

  (length * numerator).floor_div(denominator)
}
