import ../formula
import ../samples

// Returns the last answer to statements that are separated by semicolons.
fn last_answer(statements: Str) -> Text {
  var calculator = Calculator(), answer = ""
  for statement in statements.split(';') { answer = formula.write(calculator.answer(statement)) }
  answer
}

test last_answer {
  "1/2 - 5/6"                              => "-1/3"
  "(-2/3)^-3"                              => "-27/8"
  "0/-4 + 007"                             => "7"
  "(-1)^2000001"                           => "-1"
  "2^100"                                  => "1267650600228229401496703205376"
  "factorial(25)/factorial(0)"             => "15511210043330985984000000"
  "2^(2/4) + factorial(n)"                 => "2^(1/2) + factorial(n)"
  "matrix([2*3, x^(1 + 1)])"               => "matrix([6, x^2])"
  "n: 1; n: n + 1; %*n"                    => "4"
  "y: x + 1; x: 2; y"                      => "x + 1"
  "x = 1 - 4; %*2"                         => "(x = -3)*2"
  "1 + 1 = 2"                              => "2 = 2"
  "[1 + 1, []]*2"                          => "[2, []]*2"
  "a[k[1 + 1]]"                            => "a[k[2]]"
  "l: [x, [y, z]]; y: 1; l[4/2]; %[1]"     => "y"
  "[5!, -3!, 2^3!, (1 - 1)!]"              => "[120, -6, 64, 1]"
  "(1 - 2)!*(2/4)!"                        => "(-1)!*(1/2)!"
  "[0.50 + 2*3, 4.0/2, 2^1.0, -0.0, 3.0!]" => "[0.50 + 6, 4.0/2, 2^1.0, -0.0, 3.0!]"
}

test "named lists make the same matrix as its formula does" {
  var calculator = Calculator()
  _ = calculator.answer("r: [1, 2]")
  expect calculator.answer("matrix(r, r)") == calculator.answer("matrix([1, 2], [1, 2])")
  expect calculator.answer(each("matrix(r, x)", "matrix(r, [1])", "matrix(r, [])")) is :call(_, _)
}

test "a name that has a value has no subscripts but the places in its list" {
  place = each("0", "3", "-1", "1/2", "1.0", "n", "1, 1", "[1]", "10^30")
  expect last_answer("l: [a, b]; l[{place}]") fails NoSuchItem {}
  expect last_answer("l: {each("2", "x", "[]", "matrix([a])")}; l[1]") fails NoSuchItem {}
}

test "what can't be worked out is refused" {
  expect last_answer(each("1/0", "x/(1 - 1)", "0^-1")) fails ratio.Undefined.division_by_zero
  expect last_answer(
    each("9^9^9", "2^2^99", "factorial(10^9)", "100000!")
  ) fails ratio.Undefined.too_large
  expect last_answer(each("2: 3", "a[1]: 2")) fails BadSyntax {}
}

test "a power that stays small is worked out, however large its exponent" {
  last_digit = each(0..4)
  exponent = "{each("1", "1000000", "1".repeat(30))}{last_digit}"
  sign = each("", "-")
  expect last_answer("1^{sign}{exponent}") == "1"
  expect last_answer("(-1)^{sign}{exponent}") == if last_digit % 2 == 0 { "1" } else { "-1" }
  expect last_answer("0^{exponent}") == "0"
  expect last_answer("0^-{exponent}") fails ratio.Undefined.division_by_zero
}

test "an answer is its own answer" (steps: samples.Steps) {
  answer = last_answer(formula.write(samples.tree_of(steps))) catch ratio.Undefined(_) { return }
  expect last_answer(answer) == answer
}
