// Divides a whole amount so that the parts add up exactly.
must only panic explicitly

// Gives each what it asks for, or if there isn't enough, the same fraction of that.
pub fn share(supply: Size, asks: [u32]) -> List<u32> {
  claim result.size == asks.size
  claim every i in 0..asks.size { result[i] <= asks[i] }
  claim result.sum() == min(supply, asks.sum())

  // None gets less than its exact fraction, rounded down.
  claim every i in 0..asks.size {
    result[i] == asks[i] or (result[i] + 1) * asks.sum() > supply * asks[i]
  }

  asked = asks.sum(ask => i128(ask))
  if asked <= supply { return copy asks }

  // What rounding takes from one share is carried over to the next.
  var shares = List<u32>(), carry: i128 = 0
  for at, ask in asks {
    invariant 0 <= carry < asked and shares.sum() * asked + carry == supply * asks[..at].sum()

    due = i128(supply) * ask + carry
    shares.push(u32(due / asked))
    carry = due % asked
  }

  shares
}

expect share(9, [1, 2, 3]) == [1, 2, 3]
expect share(30, [10, 20, 30]) == [5, 10, 15]
expect share(4, [3, 0, 3, 3]) == [1, 0, 1, 2]
expect share(0, [0, 0]) == [0, 0]
expect share(5, []) == []

test "each share is within one of its exact fraction" (supply: u16, asks: List<u16>) {
  asked = asks.sum(ask => Int(ask))
  for i, part in share(supply, asks.map(ask => u32(ask))) {
    expect (Int(part) * asked - min(Int(supply), asked) * asks[i]).abs() < max(asked, 1)
  }
}
