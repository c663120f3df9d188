// Texts that players might write, and what a game gets for them. Here " / " stands for a line feed.

import turret { Enemy, Fault, Outcome, Place, TextError, Turret }
import ./field { Field }
import ./shorthand { assembled, with_line_feeds }
import ./verdicts { text_verdict }

fn shown_place(text: Str, offset: Int) -> Text? {
  assembled(text).place(offset).map(place => "{place}")
}

const first_in_range = "# first in range / push 0 / scan idle  # or nothing / store target / load target / fire / idle: / halt"

test "a text with comments, a label and a named slot" {
  text = with_line_feeds(first_in_range).replace("\n", each("\n", "\r\n"))
  expect assembled(text).bytes() == [6, 0, 0, 0, 0, 22, 13, 0, 5, 0, 4, 0, 29, 31]
  expect text_verdict(text) == "accepted"
  expect shown_place(text, each(5..=7)) == "line 3"
  expect shown_place(text, 13) == "line 8"
  expect shown_place(text, each(14, -1, Int.min_value(), Int.max_value())) is none
}

fn two_pauses(line_9: Str) -> Text {
  "do pause / do pause / out: / halt / routine pause / is_loaded / jump_if out / wait / {line_9} / end"
}

test "each copy of a routine jumps to its own label" {
  expect assembled(two_pauses("out:")).bytes() == [28, 20, 5, 0, 30, 28, 20, 10, 0, 30, 31]
  expect shown_place(two_pauses("out:"), 9) == "line 8 (from line 2)"
  expect text_verdict(two_pauses("")) == `at line 7: there's no label called "out"`
}

fn mixed_slots(line_6: Str) -> Text {
  "routine unused / load b / end / push -1 / store a / {line_6} / store 0 / load 0 / store b / halt"
}

test "slot names are shared with unused routines, and avoid numbered slots" {
  expect assembled(mixed_slots("load a")).bytes()
    == [6, 255, 255, 255, 255, 5, 2, 4, 2, 5, 0, 4, 0, 5, 1, 31]
}

test "a text that has bytes gives the slot of each slot name, and of no other word" {
  assembly = assembled("routine r / load b / end / x: / store a / store 0")
  expect assembly.verify() fails TextError { .. }
  expect assembly.slot("b") == 1 and assembly.slot("a") == 2
  expect assembly.slot(each("A", "r", "x", "0", "", " a")) is none
}

test "a later line can take the last slot by its number" {
  text = List.filled_by(32, index => "load s{index + 1}").join(" / ")
  expect assembled(text).bytes().size == 64
  expect text_verdict("{text} / load 7") == `at line 32: there's no slot left for "s32"`
}

test "a bad line is named before an earlier missing label" {
  line = each(
    "Halt",
    "halt 1",
    "push 2147483648",
    "push +1",
    "load 32",
    "jump 0",
    "top: halt",
    "end",
    "routine r",
  )
  expect assembled("jump nowhere / {line}") fails TextError {
    place: Place { line: 2, do_lines: [] },
    ..,
  }
}

test text_verdict {
  "jump nowhere / store"            => "at line 2: store needs an operand"
  "jump nowhere / push -2147483648" => `at line 1: there's no label called "nowhere"`
}

test "unused routines can't lead back to themselves, but a repeated label is named first" {
  text = "halt / routine a / do b / end / routine b / do c / end / routine c / do b / end"
  expect text_verdict(text) == `at line 6: doing "c" leads back to "b"`
  expect text_verdict("{text} / x: / x:") == `at line 12: there's more than one label called "x"`
}

// Each of r1 to r60 does the one before it twice.
fn doubling(top: Str, r0: Str) -> Text {
  var text = "{top} / routine r0 / {r0} / end"
  for n in 1..=60 {
    text.add(" / routine r{n} / do r{n - 1} / do r{n - 1} / end")
  }

  text
}

test "routines that double" {
  expect text_verdict(doubling("wait / do r60 / halt", "wait"))
    == "at line 2: a program can have at most 65535 bytes"
  expect assembled(doubling("wait / do r15 / halt", "wait")).bytes()
    == List.filled(32_769, u8(30)) + [31]
  expect assembled(doubling("wait / do r60 / halt", "")).bytes() == [30, 31]
  expect text_verdict(doubling("wait / do r15 / halt", "wait")) == "accepted"
  expect text_verdict(doubling("wait / do r60 / halt", "")) == "accepted"
}

test "a text can have 65,535 bytes, and no more" {
  full = "jump last / " + List.filled_by(14, n => "do r{n + 2}").join(" / ") + " / last:"
  bytes = assembled(doubling(full, "wait")).bytes()
  expect bytes.size == 65_535 and bytes[..3] == [19, 255, 255]
  expect text_verdict(doubling("{full} / {each("halt", "do r0")} / do r60", "wait"))
    == "at line 17: a program can have at most 65535 bytes"
}

test "a text can be 1,048,576 bytes long" {
  expect text_verdict("halt" + " ".repeat(1_048_572)) == "accepted"
}

test "a longer text is refused ahead of every other error, by its bytes and not its letters" {
  text = each(
    "halt" + " ".repeat(1_048_573),
    "Halt" + " ".repeat(1_048_573),
    "halt #" + "é".repeat(524_286),
  )
  expect text_verdict(text) == "at line 1: a text can have at most 1048576 bytes"
}

const mark = "\u{feff}"

test "a byte order mark at the very start is ignored" {
  expect assembled("{mark}halt").bytes() == [31] and text_verdict("{mark}halt") == "accepted"
  expect text_verdict("{mark}# hello / Halt") == `at line 2: "Halt" isn't an instruction`
}

test "anywhere else, a byte order mark is part of a word" {
  (before, line) = each((mark, 1), (" ", 1), ("wait / ", 2), (" / ", 2))
  expect text_verdict("{before}{mark}halt")
    == "at line {line}: \"<U+FEFF>halt\" isn't an instruction"
}

test "a byte order mark counts toward a text's size" {
  expect text_verdict("{mark}halt" + " ".repeat(1_048_569)) == "accepted"
  expect text_verdict("{mark}halt" + " ".repeat(1_048_570))
    == "at line 1: a text can have at most 1048576 bytes"
}

test "a routine that leads back is named before the program's length" {
  expect text_verdict(doubling("do r60 / routine a / do a / end", "wait"))
    == `at line 3: doing "a" leads back to "a"`
}

test "a refusal calls a slot what the text does" {
  expect assembled(mixed_slots("load b")).bytes()
    == [6, 255, 255, 255, 255, 5, 2, 4, 1, 5, 0, 4, 0, 5, 1, 31]
  expect text_verdict(mixed_slots("load b"))
    == "at line 6: slot b isn't set, to the same type, on every path to here"
  expect text_verdict(mixed_slots("load 0"))
    == "at line 6: slot 0 isn't set, to the same type, on every path to here"
}

fn scoring(line_1: Str) -> Text {
  "{line_1} / do score / halt / routine score / push 0 / do ratio / end"
    + " / routine ratio / divide / end"
}

test "a fault is traced through the do lines that led to it" {
  assembly = assembled(scoring("push 6"))
  var running = Turret(assembly.verify())
  expect running.tick(Field {}, 10) == :faulted(Fault { offset: 10, cause: :divided_by_zero })
  expect assembly.place(10) == Place { line: 9, do_lines: [6, 2] }
  expect shown_place(scoring("push 6"), 10) == "line 9 (from line 6, from line 2)"
}

test "a refusal is traced in the same way" {
  expect text_verdict(scoring("push_true"))
    == "at line 9 (from line 6, from line 2): this needs a number, but gets a truth value"
}

test "a text that writes nothing is refused at line 1" {
  text = each("", " / a: / do r / routine r / end")
  expect assembled(text).bytes() == [] and assembled(text).place(0) is none
  expect text_verdict(text)
    == "at line 1: the program can run past its end, so it needs a halt or a jump here"
}

fn needs_halt(place: Str, label: Str) -> Text {
  "at {place}: nothing comes after label \"{label}\", so the program needs a halt at its end"
}

test "a jump to a label at the very end has bytes, which are refused" {
  expect text_verdict("wait / jump out / out:") == needs_halt("line 2", "out")

  text = "push 0 / scan idle / fire / idle:"
  expect text_verdict(text) == needs_halt("line 2", "idle")

  bytes = assembled(text).bytes()
  expect bytes == [6, 0, 0, 0, 0, 22, 9, 0, 29]
  expect turret.verify(bytes) fails turret.Refusal { offset: 5, reason: :jump_outside_code(9) }
}

test "a game can read the whole name of that label" {
  name = "a".repeat(each(1, 41))
  expect assembled("halt / jump {name} / {name}: / do r / routine r / end")
    .verify() fails TextError {
      place: Place { line: 2, do_lines: [] },
      reason: :nothing_after_label(name),
    }
}

test "of the labels at the very end, the error names the one that its line does" {
  label = each("a", "b")
  expect text_verdict("jump {label} / a: / b:") == needs_halt("line 1", label)
}

test "a routine that's left early needs a halt after its last copy" {
  text = "do r / do r / routine r / is_loaded / jump_if out / wait / out: / end"
  expect text_verdict(text) == needs_halt("line 5 (from line 2)", "out")
  expect text_verdict("{text} / halt") == "accepted"
}

test "a turret may fire when it isn't loaded" {
  var running = Turret(assembled("push 0 / scan out / fire / out: / halt").verify())
  unloaded = Field { ..field.with_enemies([7]), has_round: false }
  expect running.tick(unloaded, 10) == :fired(Enemy { id: 7 })
}

test "a jump that's always taken still has two ways out, and unreached code has no types" {
  expect text_verdict("push_true / jump_if out / drop / out: / halt")
    == "at line 3: this needs more values than the stack has"
  expect text_verdict("push_true / jump out / drop / drop / out: / halt") == "accepted"
}

test "a number or a slot may have leading zeros, which a listing leaves out" {
  text = "push -01 / store 007 / load 7 / store -0 / halt"
  bytes = assembled(text).bytes()
  expect text_verdict(text) == "accepted"
  expect bytes == [6, 255, 255, 255, 255, 5, 7, 4, 7, 5, 0, 31]
  expect turret.list(bytes) == "  push -1\n  store 7\n  load 7\n  store 0\n  halt\n"
}

const two_loops = "do r / do r / halt / routine r / a: / is_loaded / jump_unless a / end"

test "each copy of a loop is listed with its own label" {
  bytes = assembled(two_loops).bytes()
  expect bytes == [28, 21, 0, 0, 28, 21, 4, 0, 31]
  expect turret.list(bytes).lines().filter(line => line.ends_with(":")) == ["at_0:", "at_4:"]
}

fn tick_with_two_loops(has_round: Bool, fuel: Size) -> Outcome {
  var running = Turret(assembled(two_loops).verify())
  running.tick(Field { has_round }, fuel)
}

test "a do takes no fuel, and running out is traced to its line" {
  expect tick_with_two_loops(true, 5) == :halted
  expect tick_with_two_loops(true, 4) == :faulted(Fault { offset: 8, cause: :out_of_fuel })
  expect shown_place(two_loops, 8) == "line 3"
  expect tick_with_two_loops(false, 5) == :faulted(Fault { offset: 1, cause: :out_of_fuel })
  expect shown_place(two_loops, 1) == "line 7 (from line 1)"
}

const readme_example = """
    push 0
    scan idle           # Nobody is in range.
    store target
    push 1
    scan shoot          # There's no second enemy.
    store rival
    load rival
    do score
    load target
    do score
    less
    jump_unless shoot
    load rival
    store target
  shoot:
    load target
    fire
  idle:
    halt

  routine score         # Turns an enemy into a number. The lowest is shot.
    duplicate
    health
    swap
    distance
    add
  end
  """

fn first_tick(text: Str, sensors: Field) -> Text {
  assembly = turret.assemble(text) catch error { return "{error}" }
  program = assembly.verify() catch error { return "{error}" }
  var defender = Turret(program)
  match defender.tick(sensors, fuel: 1_000) {
    :fired(Enemy { id }) => "fired at {id}"
    :faulted(fault) =>
      "at {assembly.place(fault.offset) else panic("a fault has a place")}: {fault.cause.words}"
    :waited | :halted => "no shot"
  }
}

test "the example in README.md fires at the lower score" {
  expect first_tick(readme_example, Field {}) == "no shot"
  expect first_tick(readme_example, field.with_enemies([5])) == "fired at 5"
  expect first_tick(readme_example, field.with_enemies([5, 9, 1])) == "fired at 5"
  expect first_tick(readme_example, field.with_enemies([9, 5, 1])) == "fired at 5"
}

test "it fires on every other tick, since its halt takes one" {
  var running = Turret(turret.assemble(readme_example).verify())
  for _ in 0..2 {
    expect running.tick(field.with_enemies([5]), 1_000) == :fired(Enemy { id: 5 })
    expect running.tick(field.with_enemies([5]), 1_000) == :halted
  }
}

test "with a jump to its top after the fire, it fires on every tick" {
  looping = "top:\n" + readme_example.replace("fire\n", "fire\njump top\n")
  var running = Turret(turret.assemble(looping).verify())
  for _ in 0..4 {
    expect running.tick(field.with_enemies([5]), 1_000) == :fired(Enemy { id: 5 })
  }
}

test "a game can show a fault as README.md does" {
  expect first_tick("push 1\npush 0\ndivide\nhalt", Field {}) == "at line 3: this divides by zero"
}
