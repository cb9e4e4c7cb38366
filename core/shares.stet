// How an overlap is divided among its lists. Shares are exact decimals, since floats couldn't
// promise to add up to one.

pub type Share = Decimal(6)

const whole: Share = 1

pub type Shares { pub readonly parts: List<Share> }
  claim @parts.sum() == 1
  claim every part in @parts { part >= 0 }

// Shares in proportion to the weights, of which none may be negative and one must be positive.
pub fn Shares.new(weights: [Int]) -> Shares {
  Shares { parts: whole.split_by_weights(weights) else panic("some list has a positive weight") }
}

// Fractions are scaled to add up to this, so that they have more digits than a Share keeps.
const weight_scale = 1e12

// The same, for weights that needn't be whole numbers.
pub fn Shares.in_proportion(weights: [F64]) -> Shares {
  total = weights.sum()
  Shares.new(weights.map(weight => {
    (weight / total * weight_scale).to_int() else panic("some list has a positive weight")
  }))
}
