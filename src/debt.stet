// What a topic is owed, exactly. A debt is handed on from edition to edition, so any rounding would
// pile up, and would decide ties.
import big { Nat }

// The millionths in a place.
pub const place = 1_000_000

pub data Fraction { numerator: Nat, denominator: Nat } where numerator.compare(denominator) < 0

// Whole millionths of a place, rounded down, and the fraction of a millionth that's left. That can
// run to thousands of bits, and keeping it apart lets most comparisons do without it. It's kept in
// lowest terms, so equal debts are `==`.
pub data Debt { millionths: Int, rest: Fraction }

pub fn Debt.new(millionths: Int) -> Debt {
  Debt { millionths, rest: Fraction { numerator: Nat.zero(), denominator: nat(1) } }
}

// The debt is `parts() / parts_per_place()` places.
pub spec fn Debt.parts(self) -> Int {
  @millionths * @rest.denominator.value() + @rest.numerator.value()
}

spec fn Debt.parts_per_place(self) -> Int { @rest.denominator.value() * place }

// Whether this debt is exactly `start` and `parts / parts_per_place` of a place.
pub spec fn Debt.is_sum_of(self, start: Debt, parts: Int, parts_per_place: Int) -> Bool {
  @parts() * start.parts_per_place() * parts_per_place
    == (start.parts() * parts_per_place + parts * start.parts_per_place()) * @parts_per_place()
}

fn nat(n: Size) -> Nat { Nat.from_u64(u64(n)) }

// Returns this debt with `parts / parts_per_place` of a place added.
pub fn Debt.plus(self, parts: Size, parts_per_place: Size) -> Debt {
  require parts_per_place > 0
  claim result.is_sum_of(self, parts, parts_per_place)
  claim if parts == 0 { result == self }

  if parts == 0 { return self }
  scale = nat(parts_per_place)
  denominator = @rest.denominator.mul(scale)
  numerator = @rest.numerator.mul(scale).add(@rest.denominator.mul(nat(parts * place)))
  split = numerator.div_rem(denominator) else panic("a denominator is positive")

  // The old fraction was in lowest terms, so any common factor divides the square of `scale`.
  // Starting from that spares a slow gcd of two long numbers.
  common = scale.mul(scale).gcd(denominator).gcd(split.remainder)
  Debt {
    millionths: @millionths
      + Int(split.quotient.to_u64() else panic("it's at most `parts` places")),
    rest: Fraction {
      numerator: cancel(split.remainder, common),
      denominator: cancel(denominator, common),
    },
  }
}

fn cancel(n: Nat, factor: Nat) -> Nat {
  if n.div_rem(factor) is some(split) and split.remainder.is_zero() { return split.quotient }
  panic("a common factor divides the number")
}

// Whether this debt less the other is more than `by` places.
pub spec fn Debt.is_over(self, other: Debt, by: Int) -> Bool {
  lead = @millionths - other.millionths - by * place
  lead > 0 or (lead == 0 and @rest.is_over(other.rest))
}

pub spec fn Fraction.is_over(self, other: Fraction) -> Bool {
  @numerator.value() * other.denominator.value() > other.numerator.value() * @denominator.value()
}

pub fn Debt.exceeds(self, other: Debt) -> Bool {
  claim result == @is_over(other, by: 0)

  if @millionths != other.millionths { return @millionths > other.millionths }
  if @rest == other.rest { return false }  // Ties are common, and this spares them the products.
  mine = @rest.numerator.mul(other.rest.denominator)
  mine.compare(other.rest.numerator.mul(@rest.denominator)) > 0
}

// Whether no other number of millionths is nearer, and it's 0 if nothing is owed.
pub spec fn Debt.rounds_to(self, millionths: Int) -> Bool {
  gap = millionths * @parts_per_place() - @parts() * place
  -@parts_per_place() <= 2 * gap <= @parts_per_place() and (@parts() != 0 or millionths == 0)
}

// Returns the nearest number of millionths of a place. A half goes up.
pub fn Debt.rounded(self) -> Int {
  claim @rounds_to(result)

  is_under_half = @rest.numerator.add(@rest.numerator).compare(@rest.denominator) < 0
  if is_under_half { @millionths } else { @millionths + 1 }
}

// If `a` is more than `b`, it's more than any debt that isn't.
pub proof fn order_is_transitive(a: Debt, b: Debt, c: Debt) {
  claim if a.is_over(b, by: 0) and not c.is_over(b, by: 0) { a.is_over(c, by: 0) }
}

// The claims about who's owed more all go by `is_over`, which compares a debt's two fields in turn.
// That's the same as comparing the exact amounts.
pub proof fn order_is_by_amount(a: Debt, b: Debt, by: Int) {
  claim a.is_over(b, by)
    == (a.parts() * b.rest.denominator.value()
      > (b.parts() + by * b.parts_per_place()) * a.rest.denominator.value())
}
