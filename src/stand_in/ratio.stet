// Exact fractions, for the stand-in's arithmetic.
import big { Integer, Nat }
import ../expr { Expr }

// Always in lowest terms, with a denominator above zero.
pub type Ratio { numerator: Integer, denominator: Integer }

pub table Undefined | message: Str {
  division_by_zero  | "division by zero"
  too_large         | "number too large"
}

// 9^9^9 is easy to type, and would take hours. These allow some 300,000 digits.
const max_power_bits = 1 << 20
const max_factorial = 70_000

fn whole(take value: Integer) -> Ratio {
  Ratio { numerator: value, denominator: Integer.from_int(1) }
}

fn reduced(numerator: Integer, denominator: Integer) -> Ratio {
  if denominator.is_zero() { fail Undefined.division_by_zero }

  common = Integer.from_sign_and_magnitude(
    denominator.negative,
    numerator.magnitude.gcd(denominator.magnitude),
  )
  Ratio { numerator: divided(numerator, common), denominator: divided(denominator, common) }
}

fn divided(value: Integer, divisor: Integer) -> Integer {
  value.div_rem_truncated(divisor)?.quotient else panic("a common divisor isn't zero")
}

// Returns none unless the tree is an exact number as `tree` writes one.
pub fn Ratio.of(tree: Expr) -> Ratio? {
  match tree {
    :number(numeral) => whole(try integer(numeral))
    :quotient(:number(above), :number(below)) => reduced(try integer(above), try integer(below))
    :negation(value) => (try Ratio.of(value)).negated()
    else => none
  }
}

// Returns none for a decimal.
fn integer(numeral: expr.Numeral) -> Integer? { Integer.parse_decimal(numeral, numeral.size) }

pub fn Ratio.tree(self) -> Expr {
  var tree = Expr.number(@numerator.magnitude.decimal())
  if not @is_whole() { tree = :quotient(tree, :number(@denominator.decimal())) }
  if @numerator.negative { :negation(tree) } else { tree }
}

fn Ratio.is_whole(self) -> Bool { @denominator.to_int() == 1 }

pub fn Ratio.negated(self) -> Ratio { Ratio { ..self, numerator: @numerator.neg() } }

pub fn Ratio.plus(self, other: Ratio) -> Ratio {
  reduced(
    @numerator.mul(other.denominator).add(other.numerator.mul(@denominator)),
    @denominator.mul(other.denominator),
  )
}

pub fn Ratio.times(self, other: Ratio) -> Ratio {
  reduced(@numerator.mul(other.numerator), @denominator.mul(other.denominator))
}

pub fn Ratio.inverse(self) -> Ratio { reduced(@denominator, @numerator) }

// Returns none for a root.
pub fn Ratio.to_the(self, exponent: Ratio) -> Ratio? {
  if not exponent.is_whole() { return none }

  bits = max(@numerator.magnitude.bit_length(), @denominator.magnitude.bit_length())
  var size = exponent.numerator.abs()

  // The powers of 0, 1 and -1 repeat from the first on.
  if bits == 1 and not size.is_zero() {
    size = Integer.from_int(if size.magnitude.is_odd() { 1 } else { 2 })
  }

  count = size.to_int() else fail Undefined.too_large
  if count > max_power_bits / bits { fail Undefined.too_large }

  power = Ratio { numerator: @numerator.pow(count), denominator: @denominator.pow(count) }
  if exponent.numerator.negative { power.inverse() } else { power }
}

// Returns none unless this is a natural number.
pub fn Ratio.factorial(self) -> Ratio? {
  if not @is_whole() or @numerator.negative { return none }

  count = @numerator.to_int() else fail Undefined.too_large
  if count > max_factorial { fail Undefined.too_large }

  var product = Integer.from_int(1)
  for factor in 1..=count { product = product.mul_int(factor) }
  whole(product)
}
