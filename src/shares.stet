// Dividing whole units fairly.

// Divides `available` among those who ask for it. If there isn't enough, each gets a share in
// proportion to what they asked, and `roll` decides whose share is rounded up.
pub fn divide(available: Size, asks: [Size], roll: Size) -> List<Size> {
  claim result.size == asks.size
  claim result.sum() == min(available, asks.sum())
  claim every at in 0..asks.size { result[at] <= asks[at] }
  claim if asks.sum() <= available { result == asks }

  // Each share is less than one unit from the exact proportion.
  claim if asks.sum() > available {
    every at in 0..asks.size { is_near(result[at], available * asks[at], asks.sum()) }
  }

  asked = asks.sum()
  if asked <= available { return copy asks }

  // Each share's fraction is carried on to the next. Starting from a random fraction gives every
  // share its exact proportion on average, so nobody gains by being first or last.
  first_carry = roll % asked
  var shares = List<Size>(), carry = first_carry
  for at, ask in asks {
    invariant shares.size == at and 0 <= carry < asked
    invariant shares.sum() * asked + carry == available * asks[..at].sum() + first_carry
    invariant every done in 0..at {
      shares[done] <= asks[done] and is_near(shares[done], available * asks[done], asked)
    }

    due = available * ask + carry
    shares.push(due / asked)
    carry = due % asked
  }

  shares
}

pub spec fn is_near(share: Int, numerator: Int, denominator: Int) -> Bool {
  numerator - denominator < share * denominator < numerator + denominator
}
