// A slow assembler that follows the rules for texts word for word, and shares no code with the
// package's. The two are compared on generated texts.

import random
import turret { Place, TextReason }
import ./checked { is_jump }

// The kinds are numbered as in README.md.
data Mistake { kind: Int, line: Int }

// `scope` is the line of the `routine` that this stands in, or 0 at the top level.
data Line { number: Size, scope: Size, word: Text, operand: Text }

// Each byte has a place.
data Output { bytes: List<u8> = [], places: List<Place> = [] }

fn is_name(word: Str) -> Bool {
  word != ""
    and not word[0].is_digit()
    and word.bytes.all(c => c.is_letter() or c.is_digit() or c == '_')
}

fn is_number(word: Str, low: Int, high: Int) -> Bool {
  word.trim_prefix("-").bytes.all(c => c.is_digit())
    and word.to_int() is some(n)
    and low <= n <= high
}

fn fits_a_form(words: [Str]) -> Bool {
  word = words[0]
  if word is "load" | "store" {
    return words is [_, slot] and (is_name(slot) or is_number(slot, 0, 31))
  }

  if word is "push" {
    return words is [_, n] and is_number(n, -0x8000_0000, 0x7fff_ffff)
  }

  if word is "routine" | "do" or is_jump(word) { return words is [_, name] and is_name(name) }

  is_label = word.strip_suffix(":") is some(name) and is_name(name)
  words.size == 1 and (word == "end" or checked.names.has(word) or is_label)
}

fn read_lines(text: Str) -> List<Line> {
  var lines = List<Line>(), scope = 0
  unmarked = if text.bytes.starts_with([0xef, 0xbb, 0xbf]) { text[3..] } else { text }
  for index, written in unmarked.split('\n').list() {
    words = written.cut('#').0.split_in(ascii_set(" \t\r")).filter(word => word != "")
    word = words.first() else continue
    is_misplaced = word == if scope == 0 { "end" } else { "routine" }
    if is_misplaced or not fits_a_form(words) { fail Mistake { kind: 1, line: index + 1 } }

    if word == "end" { scope = 0 }
    lines.push(Line { number: index + 1, scope, word, operand: words.get(1) else "" })
    if word == "routine" { scope = index + 1 }
  }

  if scope != 0 { fail Mistake { kind: 2, line: scope } }
  lines
}

fn routine_line(lines: [Line], name: Str) -> Size? {
  lines.first_where(line => line.word == "routine" and line.operand == name)?.number
}

fn label_line(lines: [Line], scope: Size, word: Str) -> Size? {
  lines.first_where(line => line.scope == scope and line.word == word)?.number
}

fn slot_of(lines: [Line], operand: Str) -> Int? {
  if not is_name(operand) { return operand.to_int() }

  given = lines.filter(line => line.word is "load" | "store").map(line => line.operand)
  free = List.filled_by(32, slot => slot).filter(slot => given.all(word => word.to_int() != slot))
  free.get(try Set.of(given.filter(word => is_name(word))).keys().find(operand))
}

fn has_bad_name(lines: [Line], line: Line) -> Bool {
  match line.word {
    "load" | "store" => slot_of(lines, line.operand) is none
    "do" => routine_line(lines, line.operand) is none
    "routine" => routine_line(lines, line.operand) != line.number
    word if is_jump(word) => label_line(lines, line.scope, "{line.operand}:") is none
    word => word.ends_with(":") and label_line(lines, line.scope, word) != line.number
  }
}

fn leads_back(lines: [Line], start: Line) -> Bool {
  var reached = Set.of([routine_line(lines, start.operand)])
  do_lines = lines.filter(line => line.word == "do")
  for _ in do_lines {
    for line in do_lines {
      if reached.has(line.scope) { reached.add(routine_line(lines, line.operand)) }
    }
  }

  reached.has(start.scope)
}

// allow(may-not-terminate): no `do` leads back to its own routine.
fn Output.write(edit self, lines: [Line], scope: Size?, do_lines: [Size]) {
  var labels = Map<Text, Int>(), jumps = List<(Int, Text)>()
  for line in lines.filter(line => line.scope == scope) {
    if checked.names.find(line.word) is some(opcode) { @bytes.push(u8(opcode)) }
    match line.word {
      "do" => @write(lines, routine_line(lines, line.operand), [line.number] + do_lines)
      "load" | "store" => @bytes.push(u8(slot_of(lines, line.operand) else panic("it has a slot")))
      "push" => @bytes.put_le32(u32.wrap(line.operand.to_int() else panic("it's a number")))
      word if is_jump(word) => {
        jumps.push((@bytes.size, "{line.operand}:"))
        @bytes.put_le16(0)
      }
      word => labels[word] = @bytes.size
    }

    @places.grow_to(@bytes.size, Place { line: line.number, do_lines })
  }

  for (at, label) in jumps { @bytes.store_le16(at, u16(labels[label])) }
}

// The generated texts never write too many bytes, so tests/assembling.tests covers that.
fn plain(text: Str) -> Output {
  if text.size > 1_048_576 { fail Mistake { kind: 0, line: 1 } }

  lines = read_lines(text)
  if lines.first_where(line => has_bad_name(lines, line)) is some(bad) {
    fail Mistake { kind: 3, line: bad.number }
  }

  if lines.first_where(line => line.word == "do" and leads_back(lines, line)) is some(bad) {
    fail Mistake { kind: 4, line: bad.number }
  }

  var output = Output {}
  output.write(lines, 0, [])
  output
}

fn kind_of(reason: TextReason) -> Int {
  match reason {
    :text_too_long => 0
    :unended_routine(_) => 2
    :label(_) | :missing_routine(_) | :repeated_routine(_) | :no_slot_left(_) => 3
    :leads_back(_, _) => 4
    :refused(:too_long) => 5
    else => 1
  }
}

// What a player reads when the verifier refuses a line. They wrote names, and no offsets.
fn wording(reason: turret.Reason, lines: [Line], number: Size) -> Text {
  name = lines.first_where(line => line.number == number)?.operand else ""
  match reason {
    :jump_outside_code(_) | :jump_into_instruction(_) =>
      "nothing comes after label \"{name}\", so the program needs a halt at its end"
    :unset_slot(_) if is_name(name) =>
      "slot {name} isn't set, to the same type, on every path to here"
    else => "{reason}"
  }
}

// Returns the kind of the text's mistake, if it has one.
fn compare(text: Str) -> Int? {
  assembly = turret.assemble(text) catch error {
    mistake = Mistake { kind: kind_of(error.reason), line: error.place.line }
    expect plain(text) fails mistake
    expect error.place.do_lines == []
    return mistake.kind
  }

  Output { bytes, places } = plain(text)
  expect assembly.bytes() == bytes
  for offset in -1..=bytes.size { expect assembly.place(offset) == places.get(offset) }

  lines = read_lines(text)
  for word in names + stray_words + ["2", "s0", "s29"] {
    expected = if is_name(word) { slot_of(lines, word) } else { none }
    expect assembly.slot(word).map(slot => Int(slot)) == expected
  }

  _ = turret.verify(bytes) catch refusal {
    expected = places.get(refusal.offset) else Place { line: 1 }
    expect assembly.verify() fails turret.TextError { place: expected, reason }
      and "{reason}" == wording(refusal.reason, lines, expected.line)
    return none
  }

  expect assembly.verify() succeeds
  none
}

// Labels, slots and routines all draw on these.
const names: List<Text> = ["a", "A", "end", "do", "_1"]

const instructions: List<Text> = [
  "wait", "halt#", "push -70000", "\tload\r0\r", "store 2", "load a", "store do", "load A",
  "jump a", "scan end", "",
]

const stray_words: List<Text> = [
  "do", "routine", "end", "jump", "load", "push", "a:", "32", "#", "",
]

fn pick(choices: [Text], edit rng: random.Rng) -> Text { choices[rng.below(choices.size)] }

// Many bodies write nothing, or have just one `do`.
fn sound_body(routines: [Text], edit rng: random.Rng) -> List<Text> {
  var lines: List<Text> = ["a:", "end:"]
  for _ in 0..rng.below(4) {
    is_do = routines.size > 0 and rng.chance(0.6)
    lines.push(if is_do { "do {pick(routines, edit rng)}" } else { pick(instructions, edit rng) })
  }

  rng.shuffle(edit lines)
  lines
}

// Starts from a text that has bytes, and then adds or removes up to two lines.
fn generated(seed: Int) -> Text {
  var rng = random.new(seed), parts = List<List<Text>>()
  for line in sound_body(names, edit rng) { parts.push([line]) }
  for index, name in names {
    parts.push(["routine {name}"] + sound_body(names[..index], edit rng) + ["end"])
  }

  if rng.chance(0.1) { parts.push(List.filled_by(30, slot => "store s{slot}")) }
  rng.shuffle(edit parts)

  var lines = parts.flat_map(part => part)
  for _ in 0..rng.below(3) {
    at = rng.below(lines.size)
    match rng.below(5) {
      0 => _ = lines.remove(at)
      1 => lines.insert(at, pick(stray_words, edit rng))
      2 => lines.insert(at, "{pick(stray_words, edit rng)} {pick(names + stray_words, edit rng)}")
      else => lines.insert(at, "do {pick(names, edit rng)}")
    }
  }

  lines.join("\n")
}

test "a text has the same bytes, places and mistake as it does in the plain assembler" (seed: Int) {
  _ = compare(generated(seed))
}

fn answer(text: Str) -> (List<u8>?, turret.TextError?) {
  assembly = turret.assemble(text) catch error { return (none, error) }
  _ = assembly.verify() catch error { return (assembly.bytes(), error) }
  (assembly.bytes(), none)
}

test "however an editor saves a text, it gets the same answer" (seed: Int) {
  text = generated(seed)
  saved = each("", "\u{feff}") + text.replace("\n", each("\n", "\r\n")) + each("", "\n")
  expect answer(saved) == answer(text)
}

test "the two agree on a character that can't be seen, wherever it is" (seed: Int, at: u8) {
  var text = generated(seed)
  text.insert(each(0, at % text.size), each("\u{feff}", "\u{feff}\u{feff}", "\u{a0}"))
  _ = compare(text)
}

test "the two agree on many texts with each kind of mistake, and with none" {
  kinds = List.filled_by(1_000, seed => compare(generated(seed)))
  for kind in [none, 1, 2, 3, 4] { expect kinds.count(found => found == kind) >= 3 }
}

test "some of those texts jump to the very end, from the top level and from a routine" {
  errors = List.filled_by(1_000, seed => answer(generated(seed)).1).filter_map(error => error)
  ends = errors.filter(error => "{error}".contains("nothing comes after"))
  expect ends.count(error => error.place.do_lines.size == 0) >= 3
  expect ends.count(error => error.place.do_lines.size > 0) >= 3
}

test "the two agree on how long a text can be" {
  expect compare("halt".pad_end(1_048_576)) is none and compare("halt".pad_end(1_048_577)) == 0
}
