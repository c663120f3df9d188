// What the verifier knows at one point in a program: the type of each value on the stack and in
// the slots. It all fits in two words, so a step or a merge takes a few machine instructions.

import ../ops { Kind, Op, max_depth, slot_count }
import ../refusal { Reason }
import ../spec/safety { Shape, first_shape, is_true_of, pushed, stepped }

// A type as two bits. It's 0 where there's no value, and otherwise one more than a Kind's position.
type Tag = u64 where it <= 3

// The top of the stack is in the lowest two bits of `stack`. No value has the tag 0, so the word
// also says how deep the stack is. Slot 0 is in the lowest two bits of `slots`.
pub type Types { stack: u64, slots: u64 }

// An op's `pops` or `pushes`, laid out as they are on the stack, and how many bits they take.
type Pattern { tags: u8, width: Width }
type Width = u8 where it <= 4
type Signature { pops: Pattern, pushes: Pattern }

const signatures =
  Op.all.map(op => Signature { pops: pattern_of(op.pops), pushes: pattern_of(op.pushes) })

// A program starts with an empty stack, and no slot set.
pub fn Types.new() -> Types {
  claim result.shape() == first_shape()

  Types { stack: 0, slots: 0 }
}

// What the two words stand for.
pub spec fn Types.shape(self) -> Shape {
  claim result.stack.size <= max_depth by { fits_in(@stack, max_depth) }

  Shape { stack: stack_kinds(@stack), slots: slot_kinds(@slots) }
}

// Falls whenever a merge forgets something, which is why verification ends.
pub spec fn Types.slots_set(self) -> Int {
  claim 0 <= result <= slot_count

  range_list(0, slot_count).count(slot => tag_at(@slots, slot) != 0)
}

// Follows one instruction, with types in place of values. For `scan`, that's as far as its jump.
pub inline fn Types.apply(edit self, op: Op, operand: i32) fails Reason {
  proved require if op.operand is :slot { 0 <= operand < slot_count }
  claim never panics
  claim if succeeds { stepped((old self).shape(), op, operand) == @shape() }

  match op {
    :drop => _ = @pop()
    :duplicate => {
      top = @pop()
      @push_tag(top)
      @push_tag(top)
    }
    :over => {
      (top, second) = (@pop(), @pop())
      @push_tag(second)
      @push_tag(top)
      @push_tag(second)
    }
    :swap => {
      (top, second) = (@pop(), @pop())
      @push_tag(top)
      @push_tag(second)
    }
    :load => {
      tag = tag_at(@slots, operand)
      if tag == 0 { fail :unset_slot(operand) }
      @push_tag(tag)
    }
    :store => @slots = with_tag_at(@slots, operand, @pop())
    else => @apply_signature(op)
  }
}

pub fn Types.push(edit self, kind: Kind) fails Reason {
  claim if succeeds { @shape() == pushed((old self).shape(), kind) }

  @push_tag(tag_of(kind))
}

// Keeps only what's also true on another path, and returns whether anything was forgotten. A slot
// that the paths disagree on becomes unset, which is only an error if it's then read.
pub fn Types.merge(edit self, other: Types) -> Bool fails Reason {
  claim never panics
  claim if succeeds {
    is_true_of(@shape(), (old self).shape()) and is_true_of(@shape(), other.shape())
  }

  claim if succeeds {
    if result { @slots_set() < (old self).slots_set() } else { self == old self }
  }

  if @stack != other.stack { fail stack_conflict(@stack, other.stack) }

  shared = shared_tags(@slots, other.slots)
  replace(edit @slots, shared) != shared
}

inline fn Types.apply_signature(edit self, op: Op) fails Reason {
  claim never panics
  claim @slots == old @slots
  spec kept = stack_kinds(old @stack >> (2 * op.pops.size))
  claim if succeeds {
    stack_kinds(old @stack) == kept + op.pops and stack_kinds(@stack) == kept + op.pushes
  }

  Signature { pops, pushes } = signatures[Int(op)]
  if @stack & ((u64(1) << pops.width) - 1) != pops.tags { fail mismatch(@stack, pops) }

  rest = @stack >> pops.width
  if rest > u64.max_value() >> pushes.width { fail :stack_overflow }
  @stack = (rest << pushes.width) | pushes.tags
}

inline fn Types.push_tag(edit self, tag: Tag) fails Reason {
  claim @slots == old @slots
  claim if succeeds and kind_of(tag) is some(kind) {
    stack_kinds(@stack) == stack_kinds(old @stack) + [kind]
  }

  if tag_at(@stack, max_depth - 1) != 0 { fail :stack_overflow }
  @stack = (@stack << 2) | tag
}

inline fn Types.pop(edit self) -> Tag fails Reason {
  claim @slots == old @slots
  claim if succeeds {
    kind_of(result) is some(kind) and stack_kinds(old @stack) == stack_kinds(@stack) + [kind]
  }

  tag = tag_at(@stack, 0)
  if tag == 0 { fail :stack_underflow }
  @stack >>= 2
  tag
}

fn tag_at(tags: u64, position: Int) -> Tag {
  require 0 <= position < 32
  claim never panics

  (tags >> (2 * position)) & 3
}

fn with_tag_at(tags: u64, position: Int, tag: Tag) -> u64 {
  proved require 0 <= position < 32
  claim every other in 0..32 {
    tag_at(result, other) == if other == position { tag } else { tag_at(tags, other) }
  } by bits

  (tags & ~(u64(3) << (2 * position))) | (tag << (2 * position))
}

// Keeps each tag that's the same in both words, and makes the others 0.
fn shared_tags(one: u64, other: u64) -> u64 {
  claim every position in 0..32 {
    tag_at(result, position)
      == if tag_at(one, position) == tag_at(other, position) { tag_at(one, position) } else { 0 }
  } by bits

  claim result == one
    or any position in 0..32 { tag_at(result, position) != tag_at(one, position) } by bits

  different = one ^ other
  low_bits = (different | (different >> 1)) & 0x5555_5555_5555_5555
  one & ~(low_bits | (low_bits << 1))
}

fn tag_of(kind: Kind) -> Tag { u64(Int(kind) + 1) }

fn kind_of(tag: Tag) -> Kind? {
  match tag {
    0 => none
    1 => :number
    2 => :truth
    else => :enemy
  }
}

fn pattern_of(kinds: [Kind]) -> Pattern {
  var tags = u8(0)
  for kind in kinds { tags = (tags << 2) | u8(tag_of(kind)) }
  Pattern { tags, width: u8(2 * kinds.size) }
}

// Says why the top of the stack isn't what an op pops.
fn mismatch(stack: u64, pops: Pattern) -> Reason {
  match first_difference(pops.tags, stack) {
    (some(needed), some(found)) => :wrong_type(needed, found)
    else => :stack_underflow
  }
}

// Says why two stacks can't be merged.
fn stack_conflict(one: u64, other: u64) -> Reason {
  match first_difference(one, other) {
    (some(a), some(b)) if depth_of(one) == depth_of(other) => :types_differ(a, b)
    else => :depths_differ(depth_of(one), depth_of(other))
  }
}

// Returns what each stack has at the highest place where they differ.
fn first_difference(one: u64, other: u64) -> (Kind?, Kind?) {
  require one != other

  position = (one ^ other).trailing_zeros() / 2
  (kind_of(tag_at(one, position)), kind_of(tag_at(other, position)))
}

fn depth_of(stack: u64) -> Int { (stack.bit_width() + 1) / 2 }

spec fn stack_kinds(tags: Int) -> [Kind] {
  if tags <= 0 {
    []
  } else {
    stack_kinds(tags / 4) + [kind_of(u64(tags % 4)) else :number]
  }
}

spec fn slot_kinds(tags: u64) -> [Kind?] {
  range_list(0, slot_count).map(slot => kind_of(tag_at(tags, slot)))
}

proof fn fits_in(tags: Int, depth: Int) {
  require depth >= 0, tags < 1 << (2 * depth)
  claim stack_kinds(tags).size <= depth

  if tags > 0 { fits_in(tags / 4, depth - 1) }
}
