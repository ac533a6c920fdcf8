// Builds one Tree from a library, by copying a shared tree's body in at each of its uses.
import ./arguments { Bindings, Scope, argument_values, spell, spelling_in }
import ./conditions
import ./library { Library }
import ./syntax { Form, Statement }
import ./tokens { Call }
import ./tree { Line, Role, Tree }

// A use of a tree whose body is partly copied. `depth` is that of the `use` line.
type Use { tree_name: Text, copied: Int = 0, bindings: Bindings, depth: Int }

// `root` has to be a call of a tree that passes `Library.check_call`.
pub fn expand(library: Library, root: Call) -> Tree {
  place = library.declaration(root.name.text).name.place
  var lines: List<Line> = [
    Line { role: :in_order, label: "tree {root.spelled()}", place, depth: 0 },
  ]
  var unfinished: List<Use> = [begin_use(library, root, Bindings(), 0)]
  while edit unfinished.last() is some(current) {
    statement = body_of(library, current.tree_name).get(current.copied) else {
      _ = unfinished.pop()
      continue
    }

    current.copied += 1
    depth = current.depth + statement.depth
    (role, label) = fill_in(statement.form, current.bindings)
    lines.push(Line { role, label, place: statement.place, depth })
    if statement.form is :use(call) {
      inner = begin_use(library, call, current.bindings, depth)
      unfinished.push(inner)
    }
  }

  Tree.of(lines)
}

fn body_of(library: Library, tree_name: Str) -> [Statement] {
  :tree(body) = library.declaration(tree_name).meaning else panic("only a tree can be used")
  body
}

fn begin_use(library: Library, call: Call, outer: Bindings, depth: Int) -> Use {
  declaration = library.declaration(call.name.text)
  var bindings = Bindings()
  for at, value in argument_values(call, outer) {
    bindings[declaration.parameters[at].name.text] = value
  }

  Use { tree_name: call.name.text, bindings, depth }
}

// The role does what the statement says, with the arguments that `scope` gives it.
spec fn plays(role: Role, form: Form, scope: Scope) -> Bool {
  match (role, form) {
    (:in_order, :sequence | :otherwise | :use(_)) => true
    (:choice, :choice) | (:interruptible_choice, :interruptible_choice) => true
    (:action(action), :do(call)) => action.bytes == spelling_in(call, scope)
    (:when(filled), :when(written)) | (:wait(filled), :wait_until(written)) =>
      conditions.is_filled_in(filled, written, scope)
    else => false
  }
}

// Returns a statement's role and its label.
fn fill_in(form: Form, bindings: Bindings) -> (Role, Text) {
  claim plays(result.0, form, SpecMap.of(bindings))

  match form {
    :sequence => (:in_order, "sequence")
    :otherwise => (:in_order, "otherwise")
    :choice => (:choice, "choice")
    :interruptible_choice => (:interruptible_choice, "interruptible choice")
    :use(call) => (:in_order, "use {spell(call, bindings)}")
    :do(call) => (:action(spell(call, bindings)), "do {spell(call, bindings)}")
    :when(written) => {
      condition = conditions.fill_in(written, bindings)
      (:when(condition), "when {conditions.describe(condition)}")
    }
    :wait_until(written) => {
      condition = conditions.fill_in(written, bindings)
      (:wait(condition), "wait until {conditions.describe(condition)}")
    }
  }
}
