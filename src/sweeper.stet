// The quick way to accept a program. Like verifier.stet, it follows the instructions with types in
// place of values, merges them at joins, and goes round again until nothing changes. But all the
// types are in one vector, an instruction is a shuffle of it, and no branch depends on the program.

import masks
import ./lanes { Row, row_of, shuffled, width }
import ./listing {
  Listing, code_count, first_join, first_load, first_op, first_store, max_group_size,
}
import ./ops { Kind, Op, max_code_size, slot_count }
import ./verifier

// A lane has a bit for each thing that some path leaves there. So merging is an `or`, and code that
// no path reaches has all zeros.
const nothing: u8 = 8
const anything: u8 = 15

fn bit_of(kind: Kind) -> u8 { u8(1) << Int(kind) }

// The slots have the first lanes, and the stack has the next, from its top down. The last five
// never change, and are what a shuffle pushes: one for each kind, then `nothing`, and then 0.
const top = slot_count
const first_constant = width - 5
const nothing_lane = width - 2
const zero_lane = width - 1

const first_types =
  row_of(k => if k < first_constant { nothing } else { (u8(1) << (k - first_constant)) & anything })

const on_stack = row_of(k => if top <= k < first_constant { anything } else { 0 })

// The bits that mustn't be set before an instruction, and the shuffles for its two ways on.
data Rule { forbidden: Row, onward: Row, jumping: Row }

const rules = list_rules()

// Each sweep follows one more jump backward that changes anything. Few programs need more.
const max_sweeps = 4

// Never true of a program that verifier.stet refuses. It may be false of one that it accepts, if
// that has a very deep stack, very many joins or very tangled loops.
pub simd fn accepts(bytes: [u8]) -> Bool {
  tested claim if result { verifier.accepts(bytes) }

  if bytes.size > max_code_size { return false }
  code = listing.list(bytes) else return false

  if code.join_limit <= 64 { settles<64>(code) } else { settles<256>(code) }
}

// `n` is a power of two, and more than the number of any join.
inline fn settles<n>(code: Listing) -> Bool {
  // For each join: what jumps have brought to it, and what the last sweep went on from it with.
  // They're local arrays so that each row has a cache line to itself.
  var arrived = [[u8(0); width]; n], followed = [[u8(0); width]; n]
  for _ in 0..max_sweeps {
    if not sweep(code, edit arrived, edit followed) { return false }
    if is_settled(arrived[first_join..code.join_limit], followed[first_join..code.join_limit]) {
      return true
    }
  }

  false
}

// Follows every instruction in order, and returns whether all were safe.
inline fn sweep<n>(code: Listing, edit arrived: [Row; n], edit followed: [Row; n]) -> Bool {
  group_sizes = code.group_sizes[..code.count]
  var types = first_types, faults = [u8(0); width], index: Size = 0
  while index < group_sizes.size {
    join = Int(code.joins[index]) % n
    for k in 0..width { types[k] |= arrived[join][k] }
    followed[join] = types

    // A short group is filled out at its start with codes that do nothing.
    size = Int(group_sizes[index])
    codes = code.codes.load_le32(index) <<% (8 * (max_group_size - size))
    index += size
    step(rules[codes & 127], edit types, edit faults)
    step(rules[(codes >> 8) & 127], edit types, edit faults)
    step(rules[(codes >> 16) & 127], edit types, edit faults)

    last = rules[(codes >> 24) & 127]
    jumping = shuffled(types, last.jumping)
    target = Int(code.targets[index - 1]) % n
    for k in 0..width { arrived[target][k] |= jumping[k] }
    step(last, edit types, edit faults)
  }

  // Any types that are left belong to a path that runs off the end.
  masks.bitmask_x64(k => faults[k] | types[k] != 0) == 0
}

// Each value on the stack must have just one type, whether it came by a merge or by a load.
inline fn step(rule: Rule, edit types: Row, edit faults: Row) {
  for k in 0..width {
    faults[k] |= types[k] & (rule.forbidden[k] | ((types[k] -% 1) & on_stack[k]))
  }

  types = shuffled(types, rule.onward)
}

// Whether no jump brought anything new to a join after the sweep had passed it. That doesn't matter
// for a slot that already couldn't be read.
inline fn is_settled(arrived: [Row], followed: [Row]) -> Bool {
  var news = [u8(0); width]
  for join, known in followed {
    for k in 0..width {
      is_unreadable = known[k] & ((known[k] -% 1) | nothing) & ~on_stack[k] != 0
      news[k] |= if is_unreadable { 0 } else { arrived[join][k] & ~known[k] }
    }
  }

  masks.bitmask_x64(k => news[k] != 0) == 0
}

fn list_rules() -> [Rule; code_count] {
  var all = [rule_for(0); code_count]
  for code in 0..code_count { all[code] = rule_for(code) }
  all
}

fn rule_for(code: Int) -> Rule {
  nowhere = [u8(zero_lane); width]
  if code < first_op {
    return Rule { forbidden: [0; width], onward: restacked(0, []), jumping: nowhere }
  }

  op = if code >= first_store {
    Op.store
  } else if code >= first_load {
    Op.load
  } else {
    Op.all[code - first_op]
  }

  slot = code % slot_count

  // What the op allows in each lane that it pops, and the lanes that it pushes, with the top last.
  any_value = anything & ~nothing
  (pops, pushes): (List<u8>, List<Int>) = match op {
    :drop | :store => ([any_value], [])
    :duplicate => ([any_value], [top, top])
    :swap => ([any_value, any_value], [top, top + 1])
    :over => ([any_value, any_value], [top + 1, top, top + 1])
    :load => ([], [slot])
    else => (op.pops.map(bit_of), op.pushes.map(kind => first_constant + Int(kind)))
  }

  var forbidden = [u8(0); width], onward = restacked(pops.size, pushes)
  for depth, allowed in pops.reversed() { forbidden[top + depth] = ~allowed }
  if pushes.size > pops.size { forbidden[first_constant - 1] = ~nothing }

  jumping = if op.operand is :target { onward } else { nowhere }
  match op {
    :load => forbidden[slot] = nothing
    :store => onward[slot] = top
    :scan => onward = restacked(1, [first_constant + Int(Kind.enemy)])
    :jump | :halt => onward = nowhere
    else => {}
  }

  Rule { forbidden, onward, jumping }
}

// Returns the shuffle that pops some values, and then pushes copies of some lanes.
fn restacked(pops: Int, pushes: [Int]) -> Row {
  row_of(
    k => u8(
      if not top <= k < first_constant {
        k
      } else if k - top < pushes.size {
        pushes[pushes.size - 1 - (k - top)]
      } else if k - pushes.size + pops < first_constant {
        k - pushes.size + pops
      } else {
        nothing_lane
      }
    )
  )
}
