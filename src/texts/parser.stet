// Reads a player's text line by line, and pairs each `routine` with its `end`.

import ../ops { Op, slot_count }
import ./text_error { TextError, TextReason, error_at, max_text_size }

// A *body* is the top level or a routine. Routines are numbered from 1, in order of definition.
pub const top_level = 0

pub data Statement { line: Size, body: Size, form: Form }

pub type Form =
  | instruction(Op, operand: i32)  // The operand is a number, a slot's number, or 0 for none.
  | named_slot(Op, name: Str)
  | jump(Op, label: Str)
  | label(Str)
  | routine(Str)
  | end
  | do(Str)

const byte_order_mark = "\u{feff}"
const separators = ascii_set(" \t\r")
const name_characters = ascii_set_where(c => c is 'a'..='z' | 'A'..='Z' | '0'..='9' | '_')

// Returns the lines that aren't empty. A `routine` and its `end` are in that routine's body.
pub fn parse(text: Str) -> List<Statement> fails TextError {
  claim never panics
  claim terminates
  claim if succeeds { are_in_range(result) }

  if text.size > max_text_size { fail error_at(1, :text_too_long) }

  var statements = List<Statement>(), routine_count = 0, open_routine: (Size, Str)? = none
  for index, written in text.trim_prefix(byte_order_mark).split('\n').list() {
    invariant are_in_range(statements) and routine_count == routines_in(statements)

    line = index + 1
    found = parse_line(written) catch reason { fail error_at(line, reason) }
    form = found else continue
    if form is :routine(name) {
      if open_routine is not none { fail error_at(line, :nested_routine(name)) }
      open_routine = (line, name)
      routine_count += 1
    }

    body = if open_routine is none { top_level } else { routine_count }
    statements.push(Statement { line, body, form })
    if form is :end {
      if open_routine is none { fail error_at(line, :stray_end) }
      open_routine = none
    }
  }

  if open_routine is some((line, name)) { fail error_at(line, :unended_routine(name)) }
  statements
}

// Whether each slot's number exists, and each statement's body has begun by then.
pub spec fn are_in_range(statements: [Statement]) -> Bool {
  every index, statement in statements {
    statement.body <= routines_in(statements[..index + 1])
      and if statement.form is :instruction(op, slot) and op.operand is :slot {
        0 <= slot < slot_count
      }
  }
}

pub spec fn routines_in(statements: [Statement]) -> Int {
  statements.count(statement => statement.form is :routine(_))
}

fn parse_line(line: Str) -> Form? fails TextReason {
  var words = Words { rest: line.cut('#').0 }
  first = try words.next()
  form = parse_form(first, edit words)
  if words.next() is some(extra) { fail :extra_word(extra) }
  form
}

fn parse_form(first: Str, edit words: Words) -> Form fails TextReason {
  if first == ":" { fail :needs_name(first) }
  if first.strip_suffix(":") is some(name) { return :label(parse_name(name)) }

  match first {
    "routine" => :routine(parse_name(words.next() else fail :needs_name(first)))
    "do" => :do(parse_name(words.next() else fail :needs_name(first)))
    "end" => :end
    else => parse_instruction(Op.from_name(first) else fail :unknown_instruction(first), edit words)
  }
}

fn parse_instruction(op: Op, edit words: Words) -> Form fails TextReason {
  match op.operand {
    :nothing => :instruction(op, 0)
    :slot => parse_slot(op, words.operand_of(op))
    :target => :jump(op, parse_name(words.operand_of(op)))
    :literal => {
      word = words.operand_of(op)
      :instruction(op, number_in(word) else fail :not_a_number(word))
    }
  }
}

fn parse_slot(op: Op, word: Str) -> Form fails TextReason {
  if is_name(word) { return :named_slot(op, word) }

  number = number_in(word) else fail :not_a_slot(word)
  slot = u8.of(number) else fail :not_a_slot(word)
  if slot >= slot_count { fail :refused(:no_such_slot(slot)) }
  :instruction(op, slot)
}

fn parse_name(word: Str) -> Str fails TextReason {
  if not is_name(word) { fail :not_a_name(word) }
  word
}

fn is_name(word: Str) -> Bool {
  word.size > 0 and not word[0].is_digit() and word.bytes.all(byte => name_characters.has(byte))
}

fn number_in(word: Str) -> i32? {
  if word.starts_with("+") { none } else { i32.of(try word.to_int()) }
}

// What's left of a line. `Str.words` won't do, since it also splits at a form feed.
type Words { rest: Str }

fn Words.next(edit self) -> Str? {
  rest = @rest.trim_chars(separators)
  if rest.is_empty() { return none }

  end = rest.bytes.find_in(separators) else rest.size
  @rest = rest[end..]
  rest[..end]
}

fn Words.operand_of(edit self, op: Op) -> Str fails TextReason {
  @next() else fail :refused(:needs_operand(op))
}
