test "a debt is shown to the nearest millionth, on either side of nothing" {
  expect [1, 2].map(thirds => Debt(0).plus(thirds, 3).rounded()) == [333_333, 666_667]
  expect [1, 2].map(thirds => Debt(-place).plus(thirds, 3).rounded()) == [-666_667, -333_333]
}

test "debts that are under a millionth apart aren't the same" {
  (more, less) = (Debt(0).plus(1, 4_998), Debt(0).plus(1, 4_999))
  expect more.rounded() == less.rounded()
  expect more.exceeds(less) and not less.exceeds(more) and not more.exceeds(more)
}

// The weights of 50 topics add up to at most this.
const max_total_weight = 5_000

test "a debt stays exact and under 2 KB, even if it has shares of every size" {
  var owed = Debt(0)
  for parts in 1..=max_total_weight { owed = owed.plus(1, parts) }
  expect owed.rest.denominator.bytes().size < 1_000

  for parts in 1..=max_total_weight { owed = owed.plus(parts - 1, parts) }
  expect owed == Debt(max_total_weight * place)
}
