// Makes calls of a builder, and reads its bytes back with the checked interpreter's parser.

import turret { Builder, LabelError, Op, Turret }
import ./calls { Call, build, make }
import ./checked { Line }
import ./field { Field }
import ./verdicts { calls_verdict }

// The builder keeps names end to end, so these are ones that it might run together.
const names: List<Text> = ["", "a", "aa", "é"]

type Name = Int where 0 <= it < 4

// Gives a generated call a slot that exists, or one of those few names, so that jumps meet labels.
fn narrowed(call: Call, name: Name) -> Call {
  match call {
    :op(_) | :push(_) => call
    :load(slot) => :load(slot % 32)
    :store(slot) => :store(slot % 32)
    :label(_) => :label(names[name])
    :jump(_) => :jump(names[name])
    :jump_if(_) => :jump_if(names[name])
    :jump_unless(_) => :jump_unless(names[name])
    :scan(_) => :scan(names[name])
  }
}

fn needs_operand(op: Op) -> Bool {
  op is :load | :store | :push | :jump | :jump_if | :jump_unless | :scan
}

fn line_for(call: Call, offset_of: fn(Str) -> Int) -> Line? {
  match call {
    :op(op) if needs_operand(op) => none
    :op(op) => Line { name: op.name, operand: 0, size: 1 }
    :push(number) => Line { name: "push", operand: number, size: 5 }
    :load(slot) => Line { name: "load", operand: slot, size: 2 }
    :store(slot) => Line { name: "store", operand: slot, size: 2 }
    :label(_) => none
    :jump(label) => Line { name: "jump", operand: offset_of(label), size: 3 }
    :jump_if(label) => Line { name: "jump_if", operand: offset_of(label), size: 3 }
    :jump_unless(label) => Line { name: "jump_unless", operand: offset_of(label), size: 3 }
    :scan(label) => Line { name: "scan", operand: offset_of(label), size: 3 }
  }
}

fn size_of(calls: [Call]) -> Int {
  calls.filter_map(call => line_for(call, _ => 0)).sum(line => line.size)
}

fn label_offset(calls: [Call], name: Str) -> Int {
  at = calls.find(:label(name)) else panic("the test has placed every label")
  size_of(calls[..at])
}

test "any calls give their instructions, once each label has just one place" (
  picks: List<(Call, Name)>,
) {
  drawn = picks.map(((call, name)) => narrowed(call, name))
  var calls = List<Call>()
  for call in drawn {
    if call is :op(op) and needs_operand(op) { continue }  // The next test has these.
    if call is :label(_) { calls.push_unique(call) } else { calls.push(call) }
  }

  var program = build(calls)
  for call in drawn {
    if call is :jump(name) | :jump_if(name) | :jump_unless(name) | :scan(name)
        and not calls.has(:label(name)) {
      expect program.bytes() fails LabelError.missing(name)
      calls.push(:label(name))
      program.label(name)
    }
  }

  // A label at the very end needs an instruction to stand for.
  calls.push(:op(:halt))
  program.op(:halt)
  expect checked.parse(program.bytes()).values()
    == calls.filter_map(call => line_for(call, name => label_offset(calls, name)))

  for call in calls {
    :label(name) = call else continue
    var twice = copy program
    twice.label(name)
    expect twice.bytes() fails LabelError.repeated(name)
  }
}

test "the first call that lacks an operand is named, whatever the others are" (
  picks: List<(Call, Name)>,
) {
  calls = picks.map(((call, name)) => narrowed(call, name))
  var program = Builder(), first: Text? = none
  for done, call in calls {
    if first is none and call is :op(op) and needs_operand(op) {
      first = "at byte {size_of(calls[..done])}: {op.name} needs an operand"
    }

    make(call, edit program)
    expect program.offset() == size_of(calls[..done + 1])
    if first is some(text) { expect calls_verdict(program) == text }
  }
}

test "a player can pick any instruction from a menu" {
  op = each(Op.all)
  var program = Builder()
  program.op(op)
  program.op(:halt)
  if needs_operand(op) {
    text = "at byte 0: {op.name} needs an operand"
    expect calls_verdict(program) == text
  } else {
    expect program.bytes() == [u8(Int(op)), 31]
  }
}

test "a later mistake doesn't spoil a program that was already accepted" {
  var program = Builder()
  program.op(:halt)
  accepted = program.verify()

  program.op(:load)
  text = "at byte 1: load needs an operand"
  expect calls_verdict(program) == text

  var running = Turret(accepted)
  expect running.tick(Field {}, 10) == :halted
}
