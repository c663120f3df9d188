// A builder's calls as values, for tests and timings.

import turret { Builder, Op }

pub type Call =
  | op(Op)
  | push(i32)
  | load(u8)
  | store(u8)
  | label(Text)
  | jump(Text)
  | jump_if(Text)
  | jump_unless(Text)
  | scan(Text)

pub inline fn make(call: Call, edit program: Builder) {
  match call {
    :op(op) => program.op(op)
    :push(number) => program.push(number)
    :load(slot) => program.load(slot)
    :store(slot) => program.store(slot)
    :label(name) => program.label(name)
    :jump(name) => program.jump(name)
    :jump_if(name) => program.jump_if(name)
    :jump_unless(name) => program.jump_unless(name)
    :scan(name) => program.scan(name)
  }
}

pub fn build(calls: [Call]) -> Builder {
  var program = Builder()
  for call in calls { make(call, edit program) }
  program
}
