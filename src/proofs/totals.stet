// Lemmas about how a total follows its parts.
part of totals

spec fn sum_of(amounts: [Fraction]) -> Ratio {
  last = amounts.last() else return Ratio { above: 0 }
  sum_of(amounts[..amounts.size - 1]).plus(last.value())
}

spec fn is_adjusted(after: Total, before: Total, lost: Ratio, gained: Ratio) -> Bool {
  after is :too_long
    or (after is :amount(now)
      and before is :amount(then)
      and now.value().equals(then.value().plus(gained.minus(lost))))
}

proof fn sum_in_steps(sum: Ratio, a: Ratio, b: Ratio, like_a: Ratio, like_b: Ratio) {
  require sum.equals(a.plus(b)), a.equals(like_a), b.equals(like_b)
  claim sum.equals(like_a.plus(like_b))
}

// If a sum has grown by `more`, so has one with another part at the end.
proof fn growth_carries(after: Ratio, before: Ratio, more: Ratio, last: Ratio) {
  require after.equals(before.plus(more))
  claim after.plus(last).equals(before.plus(last).plus(more))
}

proof fn last_part_grows(rest: Ratio, before: Ratio, after: Ratio, more: Ratio) {
  require after.equals(before.plus(more))
  claim rest.plus(after).equals(rest.plus(before).plus(more))
}

proof fn one_amount_grows(before: [Fraction], after: [Fraction], at: Int, more: Ratio) {
  require 0 <= at < before.size, after.size == before.size
  require every i in 0..before.size { i == at or after[i] == before[i] }
  require after[at].value().equals(before[at].value().plus(more))
  claim sum_of(after).equals(sum_of(before).plus(more))

  n = before.size - 1
  if at == n {
    last_part_grows(sum_of(before[..n]), before[n].value(), after[n].value(), more)
  } else {
    one_amount_grows(before[..n], after[..n], at, more)
    growth_carries(sum_of(after[..n]), sum_of(before[..n]), more, before[n].value())
  }
}

proof fn one_part_grows(before: [Share?], after: [Share?], at: Int, group: Int, more: Ratio) {
  require 0 <= at < before.size, after.size == before.size
  require every i in 0..before.size { i == at or after[i] == before[i] }
  require part_of(after[at], group).equals(part_of(before[at], group).plus(more))
  claim total_of(after, group).equals(total_of(before, group).plus(more))

  n = before.size - 1
  if at == n {
    last_part_grows(
      total_of(before[..n], group),
      part_of(before[n], group),
      part_of(after[n], group),
      more,
    )
  } else {
    one_part_grows(before[..n], after[..n], at, group, more)
    growth_carries(
      total_of(after[..n], group),
      total_of(before[..n], group),
      more,
      part_of(before[n], group),
    )
  }
}

proof fn total_follows(
  shares: [Share?],
  at: Int,
  share: Share?,
  group: Int,
  before: Total,
  after: Total,
  lost: Ratio,
  gained: Ratio,
) {
  require 0 <= at < shares.size, is_total(before, total_of(shares, group))
  require is_adjusted(after, before, lost, gained)
  require lost == part_of(shares[at], group), gained == part_of(share, group)
  claim is_total(after, total_of(shares.with_item_at(at, share), group))

  if after is :amount(now) and before is :amount(then) {
    (more, new_shares) = (gained.minus(lost), shares.with_item_at(at, share))
    one_part_grows(shares, new_shares, at, group, more)
    sum_in_steps(now.value(), then.value(), more, total_of(shares, group), more)
    ratio.equality_carries(
      now.value(),
      total_of(shares, group).plus(more),
      total_of(new_shares, group),
    )
  }
}

proof fn same_parts_same_total(before: [Share?], after: [Share?], group: Int) {
  require after.size == before.size
  require every i in 0..before.size { part_of(after[i], group) == part_of(before[i], group) }
  claim total_of(after, group) == total_of(before, group)

  if before.size > 0 {
    same_parts_same_total(before[..before.size - 1], after[..after.size - 1], group)
  }
}

proof fn no_members_total_zero(shares: [Share?], group: Int) {
  require every share in shares { not is_in(share, group) }
  claim total_of(shares, group) == Ratio { above: 0 }

  if shares.size > 0 { no_members_total_zero(shares[..shares.size - 1], group) }
}

proof fn new_id_adds_nothing(
  sums: [Total],
  shares: [Share?],
  new_sums: [Total],
  new_shares: [Share?],
) {
  require are_sums_of(sums, shares),
    new_sums == sums + [:amount(zero)],
    new_shares == shares + [none]
  claim are_sums_of(new_sums, new_shares)

  no_members_total_zero(shares, sums.size)
}

proof fn halves_add_up(amounts: [Fraction], at: Int) {
  require 0 <= at <= amounts.size
  claim sum_of(amounts) == sum_of(amounts[..at]).plus(sum_of(amounts[at..]))

  if at < amounts.size {
    n = amounts.size - 1
    halves_add_up(amounts[..n], at)
  }
}
