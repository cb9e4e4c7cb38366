// How an overlap is divided among its lists. Shares are exact decimals, since floats couldn't
// promise to add up to one.

pub type Share = Decimal(6)

const whole: Share = 1

pub type Shares { pub readonly parts: List<Share> }
  claim @parts.sum() == 1
  claim every part in @parts { part >= 0 }

// Shares in proportion to the weights, of which none may be negative and one must be positive.
pub fn Shares.new(weights: [Int]) -> Shares {
  Shares { parts: whole.split_by_weights(weights) else panic("some list has a positive weight") }
}

pub fn Shares.transfer(edit self, from: Size, to: Size, amount: Share) {
  require from < @parts.size, to < @parts.size, 0 <= amount <= @parts[from]

  @parts[from] -= amount
  @parts[to] += amount
}
