// Keeps a running total for each group, so that a change to one member needn't visit the others.
part proofs/totals

import big { Nat }
import ./dependencies { Id }
import ./fraction { Fraction }
import ./journal { Journal }
import ./long_fractions { is_short, needs_long_denominator, reduce_long }
import ./ratio { Ratio }

const zero = Fraction(0)

// What a member adds to each of its groups.
pub data Share { groups: List<Id>, amount: Fraction }

// Members with unlike denominators can have a total of millions of digits, which is too slow to
// keep up. It's then `too_long` until `find` adds them up afresh.
pub type Total = amount(Fraction) | too_long

// Both lists are indexed by id.
pub type Totals { pub readonly shares: Journal<Share?>, pub readonly sums: Journal<Total> }
  claim are_sums_of(@sums.items, @shares.items)
  claim are_sums_of(@sums.committed(), @shares.committed())

// Each total that's kept counts each of its group's shares once, and nothing else.
spec fn are_sums_of(sums: [Total], shares: [Share?]) -> Bool {
  sums.size == shares.size
    and (every share in shares { are_groups_below(share, sums.size) })
    and every group, sum in sums { is_total(sum, total_of(shares, group)) }
}

spec fn are_groups_below(share: Share?, count: Int) -> Bool {
  member = share else return true
  every group in member.groups { group < count }
}

spec fn is_total(sum: Total, total: Ratio) -> Bool {
  match sum {
    :amount(amount) => amount.value().equals(total)
    :too_long => true
  }
}

pub spec fn total_of(shares: [Share?], group: Int) -> Ratio {
  if shares.is_empty() { return Ratio { above: 0 } }
  total_of(shares[..shares.size - 1], group).plus(part_of(shares[shares.size - 1], group))
}

pub spec fn part_of(share: Share?, group: Int) -> Ratio {
  if is_in(share, group) and share is some(member) {
    member.amount.value()
  } else {
    Ratio { above: 0 }
  }
}

pub spec fn is_in(share: Share?, group: Int) -> Bool {
  share is some(member) and any other in member.groups { other == group }
}

pub spec fn Totals.share(self, id: Id) -> Share? {
  if id < @shares.items.size { @shares.items[id] } else { none }
}

pub spec fn Totals.kept_total(self, group: Id) -> Total {
  @sums.items.get(group) else :amount(zero)
}

pub spec fn Totals.is_committed(self) -> Bool { @shares.is_committed() and @sums.is_committed() }

// Whether rolling back would make the two the same.
pub spec fn Totals.is_like(self, other: Totals) -> Bool {
  @shares.committed() == other.shares.committed()
    and @sums.committed() == other.sums.committed()
    and @sums.items.size == other.sums.items.size
}

// Whether the two differ only in how many ids they have.
pub spec fn Totals.agrees_with(self, other: Totals) -> Bool {
  every id: Id {
    @share(id) == other.share(id) and @kept_total(id) == other.kept_total(id)
  }
}

pub fn Totals.new() -> Totals { Totals { shares: Journal.new(), sums: Journal.new() } }

pub fn Totals.add_id(edit self) {
  proved require @is_committed()
  claim @is_committed() and @agrees_with(old self) and @sums.items.size == old @sums.items.size + 1

  @shares.push(none)
  @sums.push(:amount(zero))
  proof new_id_adds_nothing(old @sums.items, old @shares.items, @sums.items, @shares.items)
}

pub fn Totals.total(self, group: Id) -> read Total { @sums.items[group] }

// Replaces an entry's share. Returns the groups that it joined or left, or adds another amount to.
pub fn Totals.set_share(edit self, id: Id, take share: Share?) -> List<Id> {
  claim @is_like(old self)
  claim every other: Id {
    @share(other) == if other == id { share } else { (old self).share(other) }
  }

  claim every group: Id {
    result.has(group) or @kept_total(group) == (old self).kept_total(group)
  }

  claim every group in result { is_in(share, group) or is_in((old self).share(id), group) }

  previous = @shares.items[id]
  if share == previous { return [] }

  (old_groups, new_groups) = (groups_of(previous), groups_of(share))
  (old_amount, new_amount) = (previous?.amount else zero, share?.amount else zero)
  var changed = List<Id>()
  groups = old_groups.union(new_groups)
  spec shares = @shares.items
  spec new_shares = shares.with_item_at(id, share)
  for group in groups {
    invariant @sums.committed() == old @sums.committed() and @sums.items.size == shares.size
    invariant every other in changed { groups.has(other) and not _rest.has(other) }
    invariant every other, sum in @sums.items {
      changed.has(other) or sum == (old @sums.items)[other]
    }

    invariant every other in groups { _rest.has(other) or other < shares.size }
    invariant every other in groups {
      _rest.has(other) or changed.has(other) or part_of(previous, other) == part_of(share, other)
    }

    invariant every other in changed { is_total(@sums.items[other], total_of(new_shares, other)) }

    (was_member, is_member) = (old_groups.has(group), new_groups.has(group))
    if was_member and is_member and old_amount == new_amount { continue }
    lost = if was_member { old_amount } else { zero }
    gained = if is_member { new_amount } else { zero }
    total = adjusted(@sums.items[group], lost, gained)
    proof total_follows(
      shares,
      id,
      share,
      group,
      @sums.items[group],
      total,
      lost.value(),
      gained.value(),
    )
    _ = @sums.set(group, total)
    changed.push(group)
  }

  prove every group, sum in @sums.items { is_total(sum, total_of(new_shares, group)) } by {
    if not changed.has(group) { same_parts_same_total(shares, new_shares, group) }
  }

  _ = @shares.set(id, share)
  changed
}

fn groups_of(share: Share?) -> Set<Id> {
  claim every group: Id { result.has(group) == is_in(share, group) }

  Set.of((share else return Set()).groups)
}

fn adjusted(total: Total, lost: Fraction, gained: Fraction) -> Total {
  claim is_adjusted(result, total, lost.value(), gained.value())

  before = match total {
    :amount(amount) => amount
    :too_long => return :too_long
  }

  difference = gained.sub(lost)
  after = before.add(difference)
  proof sum_in_steps(
    after.value(),
    before.value(),
    difference.value(),
    before.value(),
    gained.value().minus(lost.value()),
  )
  if is_short(after.denominator) { :amount(after) } else { :too_long }
}

// Makes a group's total an amount. Returns false if it can't, since a sum of it must overflow.
pub fn Totals.find(edit self, group: Id) -> Bool {
  claim @is_like(old self) and @shares == old @shares
  claim result == (@kept_total(group) is :amount(_))
  claim every other: Id {
    if (old self).kept_total(other) is :amount(_) {
      @kept_total(other) == (old self).kept_total(other)
    }
  }

  // It gives up only if there's no way to write the total with a denominator that's short enough.
  claim result or needs_long_denominator(total_of(@shares.items, group))

  if @sums.items[group] is :amount(_) { return true }
  amounts = sums_by_denominator(@shares.items, group)
  (numerator, denominator) = add_by_halves(amounts)
  spec unreduced = Ratio { above: numerator.value(), below: denominator.value() }
  proof ratio.equality_carries(unreduced, sum_of(amounts), total_of(@shares.items, group))
  total = reduce_long(numerator, denominator) else return false
  _ = @sums.set(group, :amount(total))
  true
}

// Adds up the members that share a denominator, which is cheap, and often cancels it.
fn sums_by_denominator(shares: [Share?], group: Id) -> List<Fraction> {
  claim sum_of(result).equals(total_of(shares, group))

  var denominators = Set<Nat>(), sums = List<Fraction>()
  for done, share in shares {
    invariant sum_of(sums).equals(total_of(shares[..done], group))

    member = share else continue
    if not member.groups.has(group) { continue }
    spec before = sums
    if denominators.position(member.amount.denominator) is some(at) {
      sums[at] = sums[at].add(member.amount)
      proof one_amount_grows(before, sums, at, member.amount.value())
    } else {
      denominators.add(member.amount.denominator)
      sums.push(member.amount)
    }

    proof sum_in_steps(
      sum_of(sums),
      sum_of(before),
      member.amount.value(),
      total_of(shares[..done], group),
      member.amount.value(),
    )
  }

  sums
}

// Returns the total's numerator and denominator, which aren't in lowest terms.
fn add_by_halves(amounts: [Fraction]) -> (Nat, Nat) {
  claim result.1.value() > 0
    and Ratio { above: result.0.value(), below: result.1.value() }.equals(sum_of(amounts))

  if amounts.size <= 1 {
    only = amounts.first() else zero
    return (only.numerator_over(only.denominator), only.denominator)
  }

  half = amounts.size / 2
  (left, left_denominator) = add_by_halves(amounts[..half])
  (right, right_denominator) = add_by_halves(amounts[half..])

  // Finding a common factor of long numbers costs far more than it saves.
  are_short = is_short(left_denominator) and is_short(right_denominator)
  shared = if are_short { left_denominator.gcd(right_denominator) } else { Nat.from_u64(1) }
  left_part = fraction.quotient(left_denominator, shared)
  right_part = fraction.quotient(right_denominator, shared)
  numerator = left.mul(right_part).add(right.mul(left_part))
  denominator = left_part.mul(right_denominator)
  proof {
    left_sum = Ratio { above: left.value(), below: left_denominator.value() }
    right_sum = Ratio { above: right.value(), below: right_denominator.value() }
    joined = Ratio { above: numerator.value(), below: denominator.value() }
    sum_in_steps(joined, left_sum, right_sum, sum_of(amounts[..half]), sum_of(amounts[half..]))
    halves_add_up(amounts, half)
  }

  (numerator, denominator)
}

pub fn Totals.commit(edit self) {
  claim @is_committed() and @shares.items == old @shares.items and @sums.items == old @sums.items

  @shares.commit()
  @sums.commit()
}

pub fn Totals.roll_back(edit self) {
  claim @is_committed()
    and @shares.items == old @shares.committed()
    and @sums.items == old @sums.committed()

  @shares.roll_back()
  @sums.roll_back()
}
