// Builds one Tree from a library, by copying a shared tree's body in at each of its uses.
part copies

import ./arguments { Bindings, Scope, argument_values, spell, spelling_in, values_in }
import ./conditions
import ./library { Library }
import ./sizes { LineCounts }
import ./syntax { Form, Parameter, Statement }
import ./tokens { Call }
import ./tree { Line, Role, Tree }

// A use of a tree whose body is partly copied. `depth` is that of the `use` line.
type Use { tree_name: Text, copied: Int = 0, bindings: Bindings, depth: Int }

// `root` has to be a call of a tree that passes `Library.check_call`.
pub fn expand(library: Library, root: Call) -> Tree {
  require library.line_counts.has(root.name.text)

  // Below the root, each line is a copy of the first pending statement, and none is left over.
  claim every at in 1..result.nodes.size {
    pending_after(library, root, at - 1).first() is some(pending)
      and is_copy(result.nodes[at].line, pending)
  }

  claim pending_after(library, root, result.nodes.size - 1).is_empty()

  // The root runs its children in order, and every other line is inside it.
  claim result.nodes[0].line.role is :in_order and result.nodes[0].end == result.nodes.size
  claim tree.follows_depths(result.nodes)

  // No tree of a library is too large to expand, and each has just the lines that were counted.
  claim result.nodes.size == library.line_counts[root.name.text]
  claim result.nodes.size <= 1_000_000

  place = library.declaration(root.name.text).name.place
  var lines: List<Line> = [
    Line { role: :in_order, label: "tree {root.spelled()}", place, depth: 0 },
  ]
  var unfinished: List<Use> = [begin_use(library, root, Bindings(), 0)]
  while edit unfinished.last() is some(current) {
    invariant lines.size > 0 and lines[0].role is :in_order and lines[0].depth == 0
    invariant every begun in unfinished { begun.copied >= 0 and begun.depth >= 0 }
    invariant identical(left_of(library, unfinished), pending_after(library, root, lines.size - 1))
    invariant every at in 1..lines.size {
      lines[at].depth > 0
        and pending_after(library, root, at - 1).first() is some(pending)
        and is_copy(lines[at], pending)
    }

    statement = body_of(library, current.tree_name).get(current.copied) else {
      _ = unfinished.pop()
      continue
    }

    current.copied += 1
    depth = current.depth + statement.depth
    (role, label) = fill_in(statement.form, current.bindings)
    lines.push(Line { role, label, place: statement.place, depth })
    if statement.form is :use(call) {
      inner = begin_use(library, call, current.bindings, depth)
      unfinished.push(inner)
    }
  }

  proof lines_add_up(library, root, lines.size - 1)
  Tree.of(lines)
}

fn body_of(library: Library, tree_name: Str) -> [Statement] {
  :tree(body) = library.declaration(tree_name).meaning else panic("only a tree can be used")
  body
}

fn begin_use(library: Library, call: Call, outer: Bindings, depth: Int) -> Use {
  claim result.copied == 0 and result.depth == depth
  claim identical(rest_of(library, result), brought_in(library, call, SpecMap.of(outer), depth))

  declaration = library.declaration(call.name.text)
  var bindings = Bindings()
  values = argument_values(call, outer)
  for at, value in values {
    invariant identical(SpecMap.of(bindings), by_position(declaration.parameters, values[..at]))

    bindings[declaration.parameters[at].name.text] = value
  }

  Use { tree_name: call.name.text, bindings, depth }
}

// Returns a statement's role and its label.
fn fill_in(form: Form, bindings: Bindings) -> (Role, Text) {
  claim plays(result.0, form, SpecMap.of(bindings))

  match form {
    :sequence => (:in_order, "sequence")
    :otherwise => (:in_order, "otherwise")
    :choice => (:choice, "choice")
    :interruptible_choice => (:interruptible_choice, "interruptible choice")
    :within(steps) => (:within(steps), "within {steps} {if steps == 1 { "step" } else { "steps" }}")
    :use(call) => (:in_order, "use {spell(call, bindings)}")
    :do(call) => (:action(spell(call, bindings)), "do {spell(call, bindings)}")
    :when(written) => {
      condition = conditions.fill_in(written, bindings)
      (:when(condition), "when {conditions.describe(condition)}")
    }
    :only_while(written) => {
      condition = conditions.fill_in(written, bindings)
      (:only_while(condition), "only while {conditions.describe(condition)}")
    }
    :wait_until(written) => {
      condition = conditions.fill_in(written, bindings)
      (:wait(condition), "wait until {conditions.describe(condition)}")
    }
  }
}
