// The algebra of values that haven't been worked out yet. Arithmetic wraps, so it follows the usual
// rules exactly. A function here returns none if its answer doesn't have the form that a step
// needs.

import ./registers { Register, zero }
import ./steps { Sum, Term, Test, if_equal, if_greater, if_less }

pub type Formula = sum(Sum) | test(Test)

pub fn held_in(register: Register) -> Formula { :sum(Sum { scaled: register }) }

pub fn constant(number: i32) -> Formula { :sum(Sum { constant: number }) }

pub fn Formula.reads(self, register: Register) -> Bool {
  match self {
    :sum(sum) => sum.scaled == register or sum.added == register
    :test(test) => test.left == register or test.right.register == register
  }
}

pub fn Formula.as_sum(self) -> Sum? {
  if self is :sum(sum) { sum } else { none }
}

pub fn Formula.as_term(self) -> Term? {
  sum = try @as_sum()
  if sum.factor != 1 or sum.added != zero { return none }
  Term { register: sum.scaled, constant: try i16.of(sum.constant) }
}

pub fn Formula.as_register(self) -> Register? {
  term = try @as_term()
  if term.constant == 0 { term.register } else { none }
}

pub fn Formula.as_constant(self) -> i32? {
  sum = try @as_sum()
  if sum.scaled == zero and sum.added == zero { sum.constant } else { none }
}

// The formula has to be a truth value.
pub fn Formula.as_test(self) -> Test? {
  if self is :test(test) { return test }
  compared(self, constant(0), if_less | if_greater)
}

// Returns `one + sign * other`.
pub fn added(one: Formula, other: Formula, sign: Int) -> Formula? {
  (a, b) = (try one.as_sum(), try other.as_sum())
  var sum = Sum { ..a, constant: try i32.of(Int(a.constant) + sign * b.constant) }
  sum = try with_part(sum, b.scaled, sign * b.factor)
  :sum(try with_part(sum, b.added, sign))
}

// A sum only uses `added` if it uses `scaled` too.
fn with_part(sum: Sum, register: Register, factor: Int) -> Sum? {
  if register == zero { return sum }
  if sum.added != zero { return none }
  if sum.scaled == zero or sum.factor == 1 {
    return Sum { ..sum, scaled: register, factor: try i16.of(factor), added: sum.scaled }
  }

  if factor == 1 { Sum { ..sum, added: register } } else { none }
}

pub fn multiplied(one: Formula, other: Formula) -> Formula? {
  if other.as_constant() is some(factor) { return scaled(one, factor) }
  scaled(other, try one.as_constant())
}

fn scaled(formula: Formula, by: Int) -> Formula? {
  sum = try formula.as_sum()
  if sum.added != zero { return none }

  factor = if sum.scaled == zero { 1 } else { try i16.of(sum.factor * by) }
  :sum(Sum { ..sum, factor, constant: try i32.of(sum.constant * by) })
}

// Returns a test of whether the order of `one` and `other` is among `passes`.
pub fn compared(one: Formula, other: Formula, passes: u8) -> Test? {
  if one.as_register() is some(left) and other.as_term() is some(right) {
    return Test { left, passes, right }
  }

  mirrored = ((passes & if_less) << 2) | (passes & if_equal) | ((passes & if_greater) >> 2)
  Test { left: try other.as_register(), passes: mirrored, right: try one.as_term() }
}
