// The algebra of values that haven't been worked out yet. Arithmetic wraps, so it follows the usual
// rules exactly. A function here returns none if its answer doesn't have the form that a step
// needs.

import ../proof_models/effects { Core, is_in_order }
import ../running/registers { Register, zero }
import ../running/steps { Orders, Part, ShortSum, Term, Test, if_equal, if_greater, if_less }
import ../spec/tagged { wrapped }

pub type Sum {
  pub readonly first: Part = Part {},
  pub readonly second: Part = Part {},
  pub readonly third: Part = Part {},
  pub readonly constant: i32 = 0,
}
  // The parts that aren't used come last, and read `zero`.
  claim if @first.register == zero { @second.register == zero }
  claim if @second.register == zero { @third.register == zero }

pub type Formula = sum(Sum) | test(Test)

pub spec fn Formula.value(self, core: Core) -> Int {
  match self {
    :sum(sum) => wrapped(sum.total(core))
    :test(test) => Int(core.passes(test))
  }
}

pub spec fn Sum.total(self, core: Core) -> Int {
  core.part(@first) + core.part(@second) + core.part(@third) + @constant
}

// Whether this reads no register that the others don't.
pub spec fn Formula.is_made_of(self, one: Formula, other: Formula) -> Bool {
  every register: Register {
    if @reads(register) {
      register == zero or one.reads(register) or other.reads(register)
    }
  }
}

pub spec fn Formula.has(self, register: Register) -> Bool { register == zero or @reads(register) }

pub fn held_in(register: Register) -> Formula {
  claim every core: Core { result.value(core) == core.get(register) }

  :sum(Sum { first: Part { register } })
}

pub fn constant(number: i32) -> Formula {
  claim every core: Core { result.value(core) == number }

  :sum(Sum { constant: number })
}

pub inline fn Formula.reads_any(self, is_wanted: fn(Register) -> Bool) -> Bool {
  match self {
    :sum(sum) => is_wanted(sum.first.register)
      or is_wanted(sum.second.register)
      or is_wanted(sum.third.register)
    :test(test) => is_wanted(test.left) or is_wanted(test.right.register)
  }
}

pub fn Formula.reads(self, register: Register) -> Bool { @reads_any(other => other == register) }

pub fn Formula.as_sum(self) -> Sum? {
  if self is :sum(sum) { sum } else { none }
}

pub fn Formula.as_short_sum(self) -> ShortSum? {
  claim if result is some(sum) {
    @has(sum.scaled.register)
      and @has(sum.added)
      and every core: Core { core.short_sum(sum) == @value(core) }
  }

  Sum { first, second, third, constant } = try @as_sum()
  (scaled, added) = if second.factor == 1 { (first, second) } else { (second, first) }
  if third.register != zero or added.factor != 1 { return none }
  ShortSum { scaled, added: added.register, constant: try i16.of(constant) }
}

pub fn Formula.as_term(self) -> Term? {
  claim if result is some(term) {
    @has(term.register) and every core: Core { core.term(term) == @value(core) }
  }

  sum = try @as_sum()
  if sum.first.factor != 1 or sum.second.register != zero { return none }
  Term { register: sum.first.register, constant: try i16.of(sum.constant) }
}

pub fn Formula.as_register(self) -> Register? {
  claim if result is some(register) {
    @has(register) and every core: Core { core.get(register) == @value(core) }
  }

  term = try @as_term()
  if term.constant == 0 { term.register } else { none }
}

pub fn Formula.as_constant(self) -> i32? {
  claim if result is some(number) {
    every core: Core { number == @value(core) }
  }

  sum = try @as_sum()
  if sum.first.register == zero { sum.constant } else { none }
}

// Returns a test of whether the value isn't 0.
pub fn Formula.as_test(self) -> Test? {
  claim if result is some(test) {
    @has(test.left)
      and @has(test.right.register)
      and every core: Core { core.passes(test) == (@value(core) != 0) }
  }

  if self is :test(test) { return test }
  compared(self, constant(0), if_less | if_greater)
}

// Returns `one + sign * other`.
pub fn added(one: Formula, other: Formula, sign: Int) -> Formula? {
  proved require sign is 1 | -1
  claim never panics
  claim if result is some(sum) {
    sum.is_made_of(one, other) and every core: Core {
      sum.value(core) == wrapped(one.value(core) + sign * other.value(core))
    }
  }

  (a, b) = (try one.as_sum(), try other.as_sum())
  var sum = Sum { ..a, constant: try i32.of(Int(a.constant) + sign * b.constant) }
  if b.first.register != zero { sum = try with_part(sum, try times(b.first, sign)) }
  if b.second.register != zero { sum = try with_part(sum, try times(b.second, sign)) }
  if b.third.register != zero { sum = try with_part(sum, try times(b.third, sign)) }
  prove every core: Core { sum.total(core) == a.total(core) + sign * b.total(core) }
  :sum(sum)
}

fn with_part(sum: Sum, part: Part) -> Sum? {
  proved require part.register != zero
  claim if result is some(longer) {
    every core: Core { longer.total(core) == sum.total(core) + core.part(part) }
  }

  if sum.third.register != zero { return none }
  Sum { first: part, second: sum.first, third: sum.second, constant: sum.constant }
}

fn times(part: Part, by: Int) -> Part? {
  proved require i32.of(by) is not none
  claim never panics
  claim if result is some(larger) {
    larger.register == part.register
      and every core: Core { core.part(larger) == core.part(part) * by }
  }

  if part.register == zero { part } else { Part { ..part, factor: try i16.of(part.factor * by) } }
}

pub fn multiplied(one: Formula, other: Formula) -> Formula? {
  claim never panics
  claim if result is some(product) {
    product.is_made_of(one, other) and every core: Core {
      product.value(core) == wrapped(one.value(core) * other.value(core))
    }
  }

  if other.as_constant() is some(factor) { return scaled(one, factor) }
  scaled(other, try one.as_constant())
}

fn scaled(formula: Formula, by: Int) -> Formula? {
  proved require i32.of(by) is not none
  claim never panics
  claim if result is some(product) {
    product.is_made_of(formula, formula)
      and every core: Core { product.value(core) == wrapped(formula.value(core) * by) }
  }

  sum = try formula.as_sum()
  product = Sum {
    first: try times(sum.first, by),
    second: try times(sum.second, by),
    third: try times(sum.third, by),
    constant: try i32.of(sum.constant * by),
  }

  :sum(product)
}

// Returns two values in the forms that a step multiplies, whichever way round they fit.
pub fn factors(one: Formula, other: Formula) -> (ShortSum, Term)? {
  claim if result is some((value, by)) {
    [value.scaled.register, value.added, by.register].all(
      register => one.has(register) or other.has(register)
    )
      and every core: Core {
        core.short_sum(value) * core.term(by) == one.value(core) * other.value(core)
      }
  }

  if other.as_term() is some(by) { return (try one.as_short_sum(), by) }
  (try other.as_short_sum(), try one.as_term())
}

// Returns a test of whether the order of `one` and `other` is among `passes`.
pub fn compared(one: Formula, other: Formula, passes: Orders) -> Test? {
  claim never panics
  claim if result is some(test) {
    Formula.test(test).is_made_of(one, other) and every core: Core {
      core.passes(test) == is_in_order(one.value(core), passes, other.value(core))
    }
  }

  if one.as_register() is some(left) and other.as_term() is some(right) {
    return Test { left, passes, right }
  }

  mirrored = ((passes & if_less) << 2) | (passes & if_equal) | ((passes & if_greater) >> 2)
  Test { left: try other.as_register(), passes: mirrored, right: try one.as_term() }
}
