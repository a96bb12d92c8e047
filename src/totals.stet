// Keeps a running total for each group, so that a change to one member needn't visit the others.
import big { Nat }
import ./dependencies { Id }
import ./evaluation { Value, max_common_bits }
import ./fraction { Fraction }
import ./journal { Journal }

const zero = Fraction(0)

// What a member adds to each of its groups.
pub data Share { groups: List<Id>, amount: Fraction }

// Both lists are indexed by id. Members with unlike denominators can have a total of millions of
// digits, which is too slow to keep up. It's then `too_long` until `find` adds them up afresh.
pub type Totals { shares: Journal<Share?>, sums: Journal<Value> }

pub spec fn Totals.kept_total(self, group: Id) -> Value { @sums.items.get(group) else :too_long }

pub fn Totals.new() -> Totals { Totals { shares: Journal.new(), sums: Journal.new() } }

pub fn Totals.add_id(edit self) {
  @shares.push(none)
  @sums.push(:amount(zero))
}

pub fn Totals.total(self, group: Id) -> read Value { @sums.items[group] }

// Replaces an entry's share. Returns the groups that it joined or left, or adds another amount to.
pub fn Totals.set_share(edit self, id: Id, take share: Share?) -> List<Id> {
  previous = @shares.items[id]
  if share == previous { return [] }

  (old_groups, new_groups) = (groups_of(previous), groups_of(share))
  (old_amount, new_amount) = (previous?.amount else zero, share?.amount else zero)
  var changed = List<Id>()
  for group in old_groups.union(new_groups) {
    (was_member, is_member) = (old_groups.has(group), new_groups.has(group))
    if was_member and is_member and old_amount == new_amount { continue }
    lost = if was_member { old_amount } else { zero }
    gained = if is_member { new_amount } else { zero }
    _ = @sums.set(group, adjusted(@sums.items[group], lost, gained))
    changed.push(group)
  }

  _ = @shares.set(id, share)
  changed
}

fn groups_of(share: Share?) -> Set<Id> { Set.of((share else return Set()).groups) }

fn adjusted(total: Value, lost: Fraction, gained: Fraction) -> Value {
  :amount(before) = total else return :too_long
  after = before.add(gained.sub(lost))
  if is_short(after.denominator) { :amount(after) } else { :too_long }
}

fn is_short(denominator: Nat) -> Bool { denominator.bit_length() <= max_common_bits }

// Makes a group's total an amount. Returns false if it can't, since a sum of it must overflow.
pub fn Totals.find(edit self, group: Id) -> Bool {
  if @sums.items[group] is :amount(_) { return true }
  (numerator, denominator) = add_by_halves(subtotals(@shares.items, group))
  total = evaluation.reduce_long(numerator, denominator) catch _ { return false }
  _ = @sums.set(group, :amount(total))
  true
}

// Adds up the members that share a denominator, which is cheap, and often cancels it.
fn subtotals(shares: [Share?], group: Id) -> List<Fraction> {
  var denominators = Set<Nat>(), sums = List<Fraction>()
  for share in shares {
    member = share else continue
    if not member.groups.has(group) { continue }
    if denominators.position(member.amount.denominator) is some(at) {
      sums[at] = sums[at].add(member.amount)
    } else {
      denominators.add(member.amount.denominator)
      sums.push(member.amount)
    }
  }

  sums
}

// Returns the total's numerator and denominator, which aren't in lowest terms.
fn add_by_halves(amounts: [Fraction]) -> (Nat, Nat) {
  if amounts.size <= 1 {
    only = amounts.first() else zero
    return (only.numerator_over(only.denominator), only.denominator)
  }

  half = amounts.size / 2
  (left, left_denominator) = add_by_halves(amounts[..half])
  (right, right_denominator) = add_by_halves(amounts[half..])

  // Finding a common factor of long numbers costs far more than it saves.
  are_short = is_short(left_denominator) and is_short(right_denominator)
  shared = if are_short { left_denominator.gcd(right_denominator) } else { Nat.from_u64(1) }
  left_part = fraction.quotient(left_denominator, shared)
  right_part = fraction.quotient(right_denominator, shared)
  (left.mul(right_part).add(right.mul(left_part)), left_part.mul(right_denominator))
}

pub fn Totals.commit(edit self) {
  @shares.commit()
  @sums.commit()
}

pub fn Totals.roll_back(edit self) {
  @shares.roll_back()
  @sums.roll_back()
}
