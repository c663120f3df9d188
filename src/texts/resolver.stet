// Replaces the names of a text's labels, routines and slots with numbers.

import graph { Graph }
import ../ops { Op, slot_count }
import ./parser { Statement, routines_in }
import ./text_error { TextError, TextReason, error_at }
import ./written_names { WrittenNames }

// `bodies` has the top level and then each routine.
pub data ResolvedText { bodies: List<Body>, names: WrittenNames }

// The top level's name is empty.
pub data Body { name: Text, items: List<Item> = [] }

pub data Item { line: Size, action: Action }

// A jump's target is the number of items that come before its label, in the same body.
pub type Action = instruction(Op, operand: i32) | jump(Op, target: Size) | do(body: Size)

// Every definition is found before any line is judged, so the error is that of the earliest line.
pub fn resolve(statements: [Statement]) -> ResolvedText fails TextError {
  proved require parser.are_in_range(statements)
  claim never panics
  claim terminates
  claim if succeeds { are_linked(result.bodies) }

  var names = Names(statements), bodies: List<Body> = [Body { name: "" }]
  for done, statement in statements {
    invariant names.fit(statements) and bodies.size == 1 + routines_in(statements[..done])
    invariant every number, body in bodies {
      body.items.size == items_in(statements[..done], number)
        and body.fits(items_in(statements, number), 1 + routines_in(statements))
    }

    invariant every earlier in statements[..done] { earlier.body < bodies.size }

    if statement.form is :routine(name) { bodies.push(Body { name }) }
    found = names.action_of(statement) catch reason { fail error_at(statement.line, reason) }
    action = found else continue
    bodies[statement.body].items.push(Item { line: statement.line, action })
  }

  ResolvedText { bodies, names: WrittenNames(statements, names.named_slots) }
}

// Whether there's a top level, and each jump and each `do` has somewhere to lead.
pub spec fn are_linked(bodies: [Body]) -> Bool {
  bodies.size > 0 and every body in bodies { body.fits(body.items.size, bodies.size) }
}

pub spec fn Body.fits(self, item_count: Int, body_count: Int) -> Bool {
  every item in @items {
    match item.action {
      :instruction(_, _) => true
      :jump(_, target) => target <= item_count
      :do(done) => done < body_count
    }
  }
}

spec fn items_in(statements: [Statement], body: Int) -> Int {
  statements.count(
    statement => statement.body == body and statement.form is not :label(_) | :routine(_) | :end
  )
}

// The first line that defines a name, and the number that the name stands for.
type Definition { line: Size, number: Size }

// A label's key has its body, since no other body sees it.
type Names {
  labels: Map<(Size, Text), Definition> = Map(),
  routines: Map<Text, Definition> = Map(),
  named_slots: Map<Text, u8> = Map(),
  is_slot_taken: [Bool; slot_count] = [false; slot_count],
}

spec fn Names.fit(self, statements: [Statement]) -> Bool {
  (every key, label in @labels { label.number <= items_in(statements, key.0) })
    and every _, routine in @routines { routine.number <= routines_in(statements) }
}

fn Names.new(statements: [Statement]) -> Names {
  proved require parser.are_in_range(statements)
  claim never panics
  claim result.fit(statements)

  var names = Names {}, item_counts = Map<Size, Size>()
  for done, statement in statements {
    invariant names.fit(statements)
    invariant every number: Size {
      (item_counts.get(number) else 0) == items_in(statements[..done], number)
    }

    Statement { line, body, form } = statement
    edit item_count = item_counts.get_or_insert(body, 0)
    match form {
      :instruction(op, operand) => {
        if op.operand is :slot { names.is_slot_taken[operand] = true }
        item_count += 1
      }
      :named_slot(_, _) | :jump(_, _) | :do(_) => item_count += 1
      :label(name) =>
        _ = names.labels.get_or_insert((body, name), Definition { line, number: item_count })
      :routine(name) => _ = names.routines.get_or_insert(name, Definition { line, number: body })
      :end => {}
    }
  }

  names
}

// Returns none for a line that writes nothing.
fn Names.action_of(edit self, statement: Statement) -> Action? fails TextReason {
  Statement { line, body, form } = statement
  match form {
    :instruction(op, operand) => :instruction(op, operand)
    :named_slot(op, name) => :instruction(op, @slot(name))
    :jump(op, name) => :jump(op, @label(body, name).number)
    :do(name) => :do(@routine(name).number)
    :label(name) if @label(body, name).line != line => fail :label(:repeated(name))
    :routine(name) if @routine(name).line != line => fail :repeated_routine(name)
    :label(_) | :routine(_) | :end => none
  }
}

fn Names.label(self, body: Size, name: Str) -> Definition fails TextReason {
  @labels.get((body, name)) else fail :label(:missing(name))
}

fn Names.routine(self, name: Str) -> Definition fails TextReason {
  @routines.get(name) else fail :missing_routine(name)
}

fn Names.slot(edit self, name: Str) -> u8 fails TextReason {
  if @named_slots.get(name) is some(slot) { return slot }

  slot = u8(@is_slot_taken.find(false) else fail :no_slot_left(name))
  @is_slot_taken[slot] = true
  @named_slots[name] = slot
  slot
}

// Returns the bodies' numbers, with each after the routines that it does.
pub fn innermost_first(bodies: [Body]) -> List<u32> fails TextError {
  // A Graph panics at an edge that leads nowhere.
  proved require are_linked(bodies)
  claim terminates
  claim if succeeds {
    every number in result { number < bodies.size }
  }

  uses_graph = Graph.of(bodies, (edges, body) => {
    for item in body.items {
      if item.action is :do(done) { edges.add(done) }
    }
  })

  // A search for one cycle could miss an earlier line that's on another.
  components = uses_graph.strongly_connected_components()
  for number, body in bodies {
    for item in body.items {
      if item.action is :do(done) and components.labels[done] == components.labels[number] {
        fail error_at(item.line, :leads_back(bodies[done].name, body.name))
      }
    }
  }

  components.order
}
