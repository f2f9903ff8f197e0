// Builds trees of every shape from generated steps, since generated text is seldom a valid name.
import ./expr { Expr, Term }

pub type Step =
  | digit
  | long_number
  | decimal
  | small_decimal
  | letter
  | long_name
  | call
  | call_two
  | row
  | column
  | square
  | power
  | quotient
  | product
  | product_three
  | negation
  | plus
  | minus
  | sum_three
  | equation
  | empty_list
  | list
  | list_two
  | subscript
  | subscript_two
  | factorial

pub type Steps = List<Step> where it.size <= 40

// Each step takes its operands from a stack, and puts its result there.
pub fn tree_of(steps: [Step]) -> Expr {
  var stack = Stack {}
  for step in steps {
    made = stack.apply(step)
    stack.trees.push(made)
  }

  if stack.trees.size > 1 { :product(stack.trees) } else { stack.pop() }
}

type Stack { trees: List<Expr> = [] }

fn Stack.pop(edit self) -> Expr { @trees.pop() else :name("x") }
fn Stack.term(edit self, is_subtracted: Bool) -> Term { Term { is_subtracted, value: @pop() } }

fn Stack.apply(edit self, step: Step) -> Expr {
  match step {
    :digit => :number("2")
    :long_number => :number("18446744073709551617")
    :decimal => :number("0.50")
    :small_decimal => :number("9.5E-7")
    :letter => :name("y")
    :long_name => :name("%pi_1")
    :call => :call("sin", [@pop()])
    :call_two => :call("f", [@pop(), @pop()])
    :row => :matrix([[@pop(), @pop()]])
    :column => :matrix([[@pop()], [@pop()]])
    :square => :matrix([[@pop(), @pop()], [@pop(), @pop()]])
    :power => :power(@pop(), @pop())
    :quotient => :quotient(@pop(), @pop())
    :product => :product([@pop(), @pop()])
    :product_three => :product([@pop(), @pop(), @pop()])
    :negation => :negation(@pop())
    :plus => :sum(@pop(), [@term(false)])
    :minus => :sum(@pop(), [@term(true)])
    :sum_three => :sum(@pop(), [@term(true), @term(false)])
    :equation => :equation(@pop(), @pop())
    :empty_list => :list([])
    :list => :list([@pop()])
    :list_two => :list([@pop(), @pop()])
    :subscript => :subscripted("u", [@pop()])
    :subscript_two => :subscripted("beta", [@pop(), @pop()])
    :factorial => :factorial(@pop())
  }
}
