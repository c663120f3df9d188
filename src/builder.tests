test "the bytes of each kind of call, worked by hand" {
  var program = Builder()
  program.push(-2)
  program.label("back")
  program.store(3)
  program.load(4)
  program.jump_if("ahead")
  program.jump_unless("back")
  program.scan("ahead")
  program.jump("back")
  program.label("ahead")
  expect program.offset() == 21
  program.op(:halt)
  expect program.bytes()
    == [6, 254, 255, 255, 255, 5, 3, 4, 4, 20, 21, 0, 21, 5, 0, 22, 21, 0, 19, 5, 0, 31]
}

test "a label has to be placed exactly once" {
  var program = Builder()
  program.jump("top")
  expect program.bytes() fails LabelError.missing("top")

  program.label("top")
  program.op(:halt)
  expect program.verify() succeeds

  program.label("top")
  expect program.bytes() fails LabelError.repeated("top")
}

test "a label with no instruction after it is outside the program" {
  var program = Builder()
  program.jump("end")
  program.label("end")
  expect program.verify() fails Refusal { offset: 0, reason: :jump_outside_code(3) }
}

test "a built program is verified like any other" {
  var program = Builder()
  program.push(7)
  offset = program.offset()
  program.op(:fire)
  expect program.verify() fails Refusal { offset, reason: :wrong_type(:enemy, :number) }

  program.load(200)
  expect program.verify() fails Refusal { offset: offset + 1, reason: :no_such_slot(200) }
}

test "a program that's too long for its jumps is refused" {
  var program = Builder()
  program.jump("end")
  while program.offset() < 65_534 { program.op(:wait) }
  program.label("end")
  program.op(:halt)
  expect program.bytes()[..3] == [19, 0xfe, 0xff]
  expect program.verify() succeeds

  program.op(:halt)
  expect program.bytes() fails Refusal { offset: 65_535, reason: :too_long }
}

test "an op that needs an operand writes nothing, and is refused each time" {
  var program = Builder()
  program.push(7)
  expect program.offset() == 5
  program.op(:store)
  expect program.offset() == 5
  program.op(:halt)
  expect program.offset() == 6

  for _ in 0..2 {
    expect program.bytes() fails Refusal { offset: 5, reason: :needs_operand(:store) }
    expect program.verify() fails Refusal { offset: 5, reason: :needs_operand(:store) }
  }
}
