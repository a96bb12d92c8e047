import random

fn with_ids(count: Size) -> Totals {
  var totals = Totals()
  for _ in 0..count { totals.add_id() }
  totals
}

// A fraction just above 0. Those for different numbers have unlike denominators of 990 digits.
fn tiny(number: Size) -> Fraction {
  Fraction.of(
    Nat.from_u64(1).to_integer(),
    Nat.from_u64(10).pow(989).add(Nat.from_u64(u64(number))),
  )
}

test "a new share says which groups it changes" {
  var totals = with_ids(4)
  expect totals.set_share(3, Share { groups: [0, 1], amount: zero }) == [0, 1]
  expect totals.set_share(3, Share { groups: [1, 0], amount: zero }) == []
  expect totals.set_share(3, Share { groups: [1, 2], amount: zero }) == [0, 2]
  expect totals.set_share(3, Share { groups: [1, 2], amount: Fraction(1, 3) }) == [1, 2]
  expect totals.total(0) == :amount(zero) and totals.total(1) == :amount(Fraction(1, 3))
  expect totals.set_share(3, none) == [1, 2] and totals.total(1) == :amount(zero)
}

test "a total that was too long to keep is found again once its members cancel" {
  var totals = with_ids(21)
  for id in 1..=10 {
    _ = totals.set_share(id, Share { groups: [0], amount: tiny(id) })
  }

  expect totals.total(0) == :too_long and not totals.find(0)

  // Dividing by 3 gives each partner a denominator of its own, so they cancel only by halves.
  whole = each(Fraction(1), Fraction(1, 3))
  for id in 1..=10 {
    _ = totals.set_share(id + 10, Share { groups: [0], amount: whole.sub(tiny(id)) })
  }

  expect totals.find(0) and totals.total(0) == :amount(whole.mul(Fraction(10)))
}

test "each total is that of the current shares, whatever was rolled back" (seed: u32) {
  set_time_limit(120s)
  var rng = random.new(seed), totals = with_ids(12)
  var shares: List<Share?> = List.filled(12, none), committed = copy shares
  for _ in 0..30 {
    (id, group) = (rng.below(12), rng.below(2))
    amount = if rng.chance(0.7) { tiny(rng.below(12)) } else { Fraction(rng.below(4), 3) }
    shares[id] = if rng.chance(0.1) {
      none
    } else {
      Share { groups: [group, rng.below(2)], amount }
    }

    _ = totals.set_share(id, shares[id])
    if rng.chance(0.6) {
      totals.commit()
      committed = shares
    } else if rng.chance(0.5) {
      totals.roll_back()
      shares = committed
    }

    if rng.chance(0.8) { continue }
    var expected = zero
    for share in shares {
      if share is some(member) and member.groups.has(group) {
        expected = expected.add(member.amount)
      }
    }

    if totals.find(group) {
      expect totals.total(group) == :amount(expected)
    } else {
      expect expected.denominator.decimal().size > 1000
    }
  }
}
