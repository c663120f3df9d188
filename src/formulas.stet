// The algebra of values that haven't been worked out yet. Arithmetic wraps, so it follows the usual
// rules exactly. A function here returns none if its answer doesn't have the form that a step
// needs.

import ./registers { Register, zero }
import ./steps { Orders, Part, ShortSum, Term, Test, if_equal, if_greater, if_less }

// The parts that aren't used come last, and read `zero`.
pub data Sum {
  first: Part = Part {},
  second: Part = Part {},
  third: Part = Part {},
  constant: i32 = 0,
}

pub type Formula = sum(Sum) | test(Test)

pub fn held_in(register: Register) -> Formula { :sum(Sum { first: Part { register } }) }

pub fn constant(number: i32) -> Formula { :sum(Sum { constant: number }) }

pub inline fn Formula.reads_any(self, is_wanted: fn(Register) -> Bool) -> Bool {
  match self {
    :sum(sum) => is_wanted(sum.first.register)
      or is_wanted(sum.second.register)
      or is_wanted(sum.third.register)
    :test(test) => is_wanted(test.left) or is_wanted(test.right.register)
  }
}

pub fn Formula.reads(self, register: Register) -> Bool { @reads_any(other => other == register) }

pub fn Formula.as_sum(self) -> Sum? {
  if self is :sum(sum) { sum } else { none }
}

pub fn Formula.as_short_sum(self) -> ShortSum? {
  Sum { first, second, third, constant } = try @as_sum()
  (scaled, added) = if second.factor == 1 { (first, second) } else { (second, first) }
  if third.register != zero or added.factor != 1 { return none }
  ShortSum { scaled, added: added.register, constant: try i16.of(constant) }
}

pub fn Formula.as_term(self) -> Term? {
  sum = try @as_sum()
  if sum.first.factor != 1 or sum.second.register != zero { return none }
  Term { register: sum.first.register, constant: try i16.of(sum.constant) }
}

pub fn Formula.as_register(self) -> Register? {
  term = try @as_term()
  if term.constant == 0 { term.register } else { none }
}

pub fn Formula.as_constant(self) -> i32? {
  sum = try @as_sum()
  if sum.first.register == zero { sum.constant } else { none }
}

// The formula has to be a truth value.
pub fn Formula.as_test(self) -> Test? {
  if self is :test(test) { return test }
  compared(self, constant(0), if_less | if_greater)
}

// Returns `one + sign * other`.
pub fn added(one: Formula, other: Formula, sign: Int) -> Formula? {
  (a, b) = (try one.as_sum(), try other.as_sum())
  var sum = Sum { ..a, constant: try i32.of(Int(a.constant) + sign * b.constant) }
  if b.first.register != zero { sum = try with_part(sum, try times(b.first, sign)) }
  if b.second.register != zero { sum = try with_part(sum, try times(b.second, sign)) }
  if b.third.register != zero { sum = try with_part(sum, try times(b.third, sign)) }
  :sum(sum)
}

fn with_part(sum: Sum, part: Part) -> Sum? {
  if sum.third.register != zero { return none }
  Sum { first: part, second: sum.first, third: sum.second, constant: sum.constant }
}

fn times(part: Part, by: Int) -> Part? {
  if part.register == zero { part } else { Part { ..part, factor: try i16.of(part.factor * by) } }
}

pub fn multiplied(one: Formula, other: Formula) -> Formula? {
  if other.as_constant() is some(factor) { return scaled(one, factor) }
  scaled(other, try one.as_constant())
}

fn scaled(formula: Formula, by: Int) -> Formula? {
  sum = try formula.as_sum()
  :sum(Sum {
    first: try times(sum.first, by),
    second: try times(sum.second, by),
    third: try times(sum.third, by),
    constant: try i32.of(sum.constant * by),
  })
}

// Returns a test of whether the order of `one` and `other` is among `passes`.
pub fn compared(one: Formula, other: Formula, passes: Orders) -> Test? {
  if one.as_register() is some(left) and other.as_term() is some(right) {
    return Test { left, passes, right }
  }

  mirrored = ((passes & if_less) << 2) | (passes & if_equal) | ((passes & if_greater) >> 2)
  Test { left: try other.as_register(), passes: mirrored, right: try one.as_term() }
}
