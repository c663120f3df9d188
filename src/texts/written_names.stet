// The names that a player wrote, where the bytes only have numbers.

import ./parser { Statement }

// A jump's label is kept here, and not in its Action or in the layout. Only a refusal ever looks
// one up, and a name in those would take room in every instruction.
pub type WrittenNames { slots: Map<Text, u8>, labels: List<LabelUse> }

// A line that jumps or scans, and the label that it names.
type LabelUse { line: Size, label: Text }

// `slots` has the slot that each name took.
pub fn WrittenNames.new(statements: [Statement], take slots: Map<Text, u8>) -> WrittenNames {
  labels = statements.filter_map(statement => if statement.form is :jump(_, label) {
    LabelUse { line: statement.line, label }
  } else {
    none
  })

  WrittenNames { slots, labels }
}

pub fn WrittenNames.slot_named(self, name: Str) -> u8? { @slots.get(name) }

// Returns none for a slot that the text gives by number.
pub fn WrittenNames.name_of_slot(self, slot: Int) -> Str? {
  for name, taken in @slots {
    if taken == slot { return name }
  }

  none
}

// Returns none for a line that doesn't jump or scan.
pub fn WrittenNames.label_used_at(self, line: Size) -> Str? {
  found = try @labels.first_where(used => used.line == line)
  found.label
}
