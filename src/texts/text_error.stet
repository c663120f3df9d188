// Where and why a player's text was refused.

import ../label_error { LabelError }
import ../ops { slot_count }
import ../refusal { Reason }
import ../showing { excerpt, is_printable }

// A longer text gets `text_too_long`.
pub const max_text_size = 1_048_576

// Lines count from 1. `do_lines` has the `do` lines that led to this one, innermost first.
pub data Place { line: Size, do_lines: List<Size> = [] }

// It has to show in under 1,000 bytes, as `show_error_of` in proved.stet claims. That's room for a
// word and a place's `do` lines, or for two words and no `do` lines. Only `leads_back` has two. So
// `assemble` claims that its errors have no `do` lines, and `Assembly.verify` that its errors never
// have that reason.
pub data TextError { place: Place, reason: TextReason }

// Each Text is a whole word, as the player wrote it. Showing a reason cuts and escapes it.
pub type TextReason =
  | text_too_long
  | unknown_instruction(Text)
  | extra_word(Text)
  | not_a_number(Text)
  | not_a_slot(Text)
  | not_a_name(Text)
  | needs_name(Text)
  | nested_routine(Text)
  | stray_end
  | unended_routine(Text)
  | label(LabelError)
  | missing_routine(Text)
  | repeated_routine(Text)
  | no_slot_left(Text)
  | leads_back(done: Text, inside: Text)
  | unset_named_slot(Text)
  | nothing_after_label(Text)
  | refused(Reason)  // One that bytes or calls can get too.

pub fn error_at(line: Size, take reason: TextReason) -> TextError {
  TextError { place: Place { line }, reason }
}

// A place can have tens of thousands of `do` lines, and a game may show one in every tick.
const shown_at_each_end = 4

Place is Shown {
  fn text(self) -> Text {
    if @do_lines.is_empty() { return "line {@line}" }

    left_out = @do_lines.size - 2 * shown_at_each_end
    if left_out <= 0 { return "line {@line} ({origins(@do_lines)})" }

    innermost = origins(@do_lines.first_items(shown_at_each_end))
    outermost = origins(@do_lines.last_items(shown_at_each_end))
    "line {@line} ({innermost}, {left_out} more, {outermost})"
  }
}

fn origins(do_lines: [Size]) -> Text {
  claim is_printable(result) and result.size <= 35 * do_lines.size

  do_lines.map(line => "from line {line}").join(", ")
}

TextError is Shown {
  fn text(self) -> Text { "at {@place}: {@reason}" }
}

TextReason is Shown {
  fn text(self) -> Text {
    match self {
      :text_too_long => "a text can have at most {max_text_size} bytes"
      :unknown_instruction(word) => "\"{excerpt(word)}\" isn't an instruction"
      :extra_word(word) => "this line should end before \"{excerpt(word)}\""
      :not_a_number(word) =>
        "\"{excerpt(word)}\" isn't a number from {i32.min_value()} to {i32.max_value()}"
      :not_a_slot(word) =>
        "\"{excerpt(word)}\" isn't a slot, which is a name or a number from 0 to {slot_count - 1}"
      :not_a_name(word) =>
        "\"{excerpt(word)}\" isn't a name, which is letters, digits and underscores,"
          + " with no digit first"
      :needs_name(word) => "\"{excerpt(word)}\" needs a name"
      :nested_routine(name) => "routine \"{excerpt(name)}\" can't be defined inside another"
      :stray_end => "this \"end\" has no routine"
      :unended_routine(name) => "routine \"{excerpt(name)}\" has no end"
      :label(error) => "{error}"
      :missing_routine(name) => "there's no routine called \"{excerpt(name)}\""
      :repeated_routine(name) => "there's more than one routine called \"{excerpt(name)}\""
      :no_slot_left(name) => "there's no slot left for \"{excerpt(name)}\""
      :leads_back(done, inside) => "doing \"{excerpt(done)}\" leads back to \"{excerpt(inside)}\""
      :unset_named_slot(name) => refusal.unset_slot_text(excerpt(name))
      :nothing_after_label(name) =>
        "nothing comes after label \"{excerpt(name)}\", so the program needs a halt at its end"
      :refused(reason) => "{reason}"
    }
  }
}
