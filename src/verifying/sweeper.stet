// The quick way to accept a program. Like verifier.stet, it follows the instructions with types in
// place of values, merges them at joins, and goes round again until nothing changes. But all the
// types are in one vector, an instruction is a shuffle of it, and no branch depends on the program.

part proofs/sweeper

import masks
import ../ops { Kind, Op, max_code_size, slot_count }
import ../spec/encoding
import ../spec/safety { Path, Point, Shape, is_acceptable, is_safe, left_by, taken_by }
import ./lanes { Row, row_of, shuffled, width }
import ./vector_decoder {
  Columns, code_count, first_join, first_load, first_op, first_store, max_group_size,
}
import ./verifier

// A lane has a bit for each thing that some path leaves there. So merging is an `or`, and code that
// no path reaches has all zeros.
const nothing: u8 = 8
const anything: u8 = 15

fn bit_of(kind: Kind) -> u8 { u8(1) << Int(kind) }

// The slots have the first lanes, and the stack has the next, from its top down. The last five
// never change, and are what a shuffle pushes: one for each kind, then `nothing`, and then 0.
const top = slot_count
const first_constant = width - 5
const nothing_lane = width - 2
const zero_lane = width - 1

const first_types =
  row_of(k => if k < first_constant { nothing } else { (u8(1) << (k - first_constant)) & anything })

const on_stack = row_of(k => if top <= k < first_constant { anything } else { 0 })
const in_slots = row_of(k => if k < top { anything } else { 0 })

// The bits that mustn't be set before an instruction, and the shuffles for its two ways on.
data Rule { forbidden: Row, onward: Row, jumping: Row }

type Code = u32 where it < code_count

const rules = list_rules()

// Each sweep follows one more jump backward that changes anything. Few programs need more.
const max_sweeps = 4

// Never true of a program that verifier.stet refuses. It may be false of one that it accepts, if
// that has a very deep stack, very many joins or very tangled loops.
pub simd fn accepts(bytes: [u8]) -> Bool {
  claim never panics
  claim terminates
  claim if result { is_acceptable(bytes) }
  tested claim if result { verifier.accepts(bytes) }

  if bytes.size > max_code_size { return false }
  code = vector_decoder.decode(bytes) else return false

  source: ProofOnly<List<u8>> = proof_only(bytes)
  if code.join_limit <= 64 { settles<64>(code, source) } else { settles<256>(code, source) }
}

// `n` is a power of two, and more than the number of any join.
inline fn settles<n>(code: Columns, bytes: ProofOnly<List<u8>>) -> Bool {
  proved require code.is_of(bytes) and code.join_limit <= n
  claim never panics
  claim terminates
  claim if result { is_safe(bytes) and safety.stacks_agree(bytes) }

  // For each join: what jumps have brought to it, and what the last sweep went on from it with.
  // They're local arrays so that each row has a cache line to itself.
  var arrived = [[u8(0); width]; n], followed = [[u8(0); width]; n]
  for _ in 0..max_sweeps {
    var seen: ProofOnly<List<Row>> = proof_only([])
    if not sweep(code, edit arrived, edit followed, edit seen, bytes) { return false }
    if is_settled(arrived[first_join..code.join_limit], followed[first_join..code.join_limit]) {
      proof swept_is_safe(bytes, code, seen, arrived, followed)

      return true
    }
  }

  false
}

// Follows every instruction in order, and returns whether all were safe. `seen` exists only in
// proofs, and gets the types before each.
inline fn sweep<n>(
  code: Columns,
  edit arrived: [Row; n],
  edit followed: [Row; n],
  edit seen: ProofOnly<List<Row>>,
  bytes: ProofOnly<List<u8>>,
) -> Bool {
  proved require code.is_of(bytes) and code.join_limit <= n and seen.size == 0
  claim never panics
  claim terminates
  claim if result { is_swept(code, seen, arrived, followed) }

  group_sizes = code.group_sizes[..code.count]
  var types = first_types, faults = [u8(0); width], index: Size = 0
  while index < group_sizes.size {
    invariant seen.size == index and index <= code.count
    invariant if is_zero(faults) { leads_to(code.codes, seen, types) }
    invariant has_kept_joins(code, seen, followed) and has_sent_jumps(code, seen, arrived)
    decreases code.count - index

    spec earlier = seen
    join = Int(code.joins[index]) % n
    proof merge_leads_on(code.codes, seen, types, arrived[join])
    types = merged(types, arrived[join])
    followed[join] = types

    size = Int(group_sizes[index])
    (first, second, third, last) = group_at(code.codes, index, size)
    index += size
    step(first, edit types, edit faults, edit seen, proof_only(code.codes))
    step(second, edit types, edit faults, edit seen, proof_only(code.codes))
    step(third, edit types, edit faults, edit seen, proof_only(code.codes))

    jumping = shuffled(types, rules[last].jumping)
    target = Int(code.targets[index - 1]) % n
    spec sent = arrived
    arrived[target] = merged(arrived[target], jumping)
    step(last, edit types, edit faults, edit seen, proof_only(code.codes))

    prove seen.size == index
      and seen[..earlier.size] == earlier
      and seen[earlier.size] == followed[join]
    proof group_sends_jump(code, earlier, seen, sent, target)
  }

  // Any types that are left belong to a path that runs off the end.
  is_clear = masks.bitmask_x64(k => faults[k] | types[k] != 0) == 0
  prove if is_clear { is_zero(faults) and is_zero(types) }
  is_clear
}

// A short group is filled out at its start with codes that do nothing.
inline fn group_at(codes: [u8], index: Size, size: Int) -> (Code, Code, Code, Code) {
  proved require index + max_group_size <= codes.size and 1 <= size <= max_group_size
  claim never panics
  spec end = index + size
  claim result.0 == if size > 3 { codes[end - 4] % code_count } else { 0 }
  claim result.1 == if size > 2 { codes[end - 3] % code_count } else { 0 }
  claim result.2 == if size > 1 { codes[end - 2] % code_count } else { 0 }
  claim result.3 == codes[end - 1] % code_count

  word = codes.load_le32(index) <<% (8 * (max_group_size - size))
  (word & 127, (word >> 8) & 127, (word >> 16) & 127, (word >> 24) & 127)
}

inline fn merged(one: Row, other: Row) -> Row {
  claim includes(result, one) and includes(result, other)
  claim if is_zero(result) { is_zero(one) and is_zero(other) }

  row_of(k => one[k] | other[k])
}

// Each value on the stack must have just one type, whether it came by a merge or by a load.
inline fn step(
  code: Code,
  edit types: Row,
  edit faults: Row,
  edit seen: ProofOnly<List<Row>>,
  codes: ProofOnly<List<u8>>,
) {
  proved require code == 0 or (seen.size < codes.size and code == codes[seen.size])
  proved require if is_zero(faults) { leads_to(codes, seen, types) }
  claim never panics
  claim if code == 0 {
    seen == old seen and types == old types
  } else {
    seen == old seen + [old types]
  }

  claim if is_zero(faults) { leads_to(codes, seen, types) }

  rule = rules[code]
  spec (before, faults_before) = (types, faults)
  faults =
    row_of(k => faults[k] | (types[k] & (rule.forbidden[k] | ((types[k] -% 1) & on_stack[k]))))
  prove if is_zero(faults) { is_zero(faults_before) and is_clean(types, rule) }

  types = shuffled(types, rule.onward)
  seen = proof_only(if code == 0 { seen } else { seen + [before] })
}

// Whether no jump brought anything new to a join after the sweep had passed it. That doesn't matter
// for a slot that already couldn't be read.
inline fn is_settled(arrived: [Row], followed: [Row]) -> Bool {
  proved require arrived.size == followed.size
  claim never panics
  claim if result {
    every join, known in followed { admits(known, arrived[join]) }
  }

  var news = [u8(0); width]
  for join, known in followed {
    invariant if is_zero(news) {
      every earlier in 0..join { admits(followed[earlier], arrived[earlier]) }
    }

    news = merged(news, news_in(arrived[join], known))
  }

  masks.bitmask_x64(k => news[k] != 0) == 0
}

inline fn news_in(arrived: Row, known: Row) -> Row {
  claim if is_zero(result) { admits(known, arrived) }

  row_of(k => {
    is_unreadable = known[k] & ((known[k] -% 1) | nothing) & in_slots[k] != 0
    if is_unreadable { 0 } else { arrived[k] & ~known[k] }
  })
}

fn list_rules() -> [Rule; code_count] {
  var all = [rule_for(0); code_count]
  for code in 0..code_count { all[code] = rule_for(code) }
  all
}

fn rule_for(code: Int) -> Rule {
  nowhere = [u8(zero_lane); width]
  if code < first_op {
    return Rule { forbidden: [0; width], onward: restacked(0, []), jumping: nowhere }
  }

  op = if code >= first_store {
    Op.store
  } else if code >= first_load {
    Op.load
  } else {
    Op.all[code - first_op]
  }

  slot = code % slot_count

  // What the op allows in each lane that it pops, and the lanes that it pushes, with the top last.
  any_value = anything & ~nothing
  (pops, pushes): (List<u8>, List<Int>) = match op {
    :drop | :store => ([any_value], [])
    :duplicate => ([any_value], [top, top])
    :swap => ([any_value, any_value], [top, top + 1])
    :over => ([any_value, any_value], [top + 1, top, top + 1])
    :load => ([], [slot])
    else => (op.pops.map(bit_of), op.pushes.map(kind => first_constant + Int(kind)))
  }

  var forbidden = [u8(0); width], onward = restacked(pops.size, pushes)
  for depth, allowed in pops.reversed() { forbidden[top + depth] = ~allowed }
  if pushes.size > pops.size { forbidden[first_constant - 1] = ~nothing }

  jumping = if op.operand is :target { onward } else { nowhere }
  match op {
    :load => forbidden[slot] = nothing
    :store => onward[slot] = top
    :scan => onward = restacked(1, [first_constant + Int(Kind.enemy)])
    :jump | :halt => onward = nowhere
    else => {}
  }

  Rule { forbidden, onward, jumping }
}

// Returns the shuffle that pops some values, and then pushes copies of some lanes.
fn restacked(pops: Int, pushes: [Int]) -> Row {
  row_of(
    k => u8(
      if not top <= k < first_constant {
        k
      } else if k - top < pushes.size {
        pushes[pushes.size - 1 - (k - top)]
      } else if k - pushes.size + pops < first_constant {
        k - pushes.size + pops
      } else {
        nothing_lane
      }
    )
  )
}
