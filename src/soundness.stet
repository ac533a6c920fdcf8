// The terms in which the library states its claims. None of this is built into the program.
part of library

pub type Declarations = Map<Text, Declaration>

spec fn are_distinct(names: [Name]) -> Bool {
  every at, name in names {
    every earlier in 0..at { names[earlier].text != name.text }
  }
}

spec fn has_distinct_parameters(declaration: Declaration) -> Bool {
  are_distinct(declaration.parameters.map(parameter => parameter.name))
}

spec fn holds_just(all: Declarations, declarations: [Declaration]) -> Bool {
  all.size == declarations.size and every at, entry in all.entry_list() {
    entry.key == declarations[at].name.text and identical(entry.value, declarations[at])
  }
}

spec fn is_declared_as(all: Declarations, name: Text, wanted: Category) -> Bool {
  declaration = all.get(name) else return false
  match wanted {
    :kind => declaration.meaning is :kind(_)
    :fact => declaration.meaning is :fact
    :action => declaration.meaning is :action
    :tree => declaration.meaning is :tree(_)
  }
}

// The argument is a parameter of that kind, or else one of that kind's values.
spec fn is_of_kind(all: Declarations, argument: Text, kind: Text, in_scope: [Parameter]) -> Bool {
  if in_scope.first_where(parameter => parameter.name.text == argument) is some(parameter) {
    return parameter.kind.text == kind
  }

  all.get(kind) is some(declaration)
    and declaration.meaning is :kind(values)
    and any value in values.names { value.text == argument }
}

// The name is declared as what's wanted, and has one argument of the right kind for each parameter.
pub spec fn is_right_call(
  all: Declarations,
  call: Call,
  wanted: Category,
  in_scope: [Parameter],
) -> Bool {
  is_declared_as(all, call.name.text, wanted)
    and all.get(call.name.text) is some(called)
    and call.arguments.size == called.parameters.size
    and every at, parameter in called.parameters {
      is_of_kind(all, call.arguments[at].text, parameter.kind.text, in_scope)
    }
}

spec fn are_of_known_kinds(all: Declarations, parameters: [Parameter]) -> Bool {
  every parameter in parameters { is_declared_as(all, parameter.kind.text, :kind) }
}

pub spec fn has_known_kinds(all: Declarations) -> Bool {
  every _, declaration in all { are_of_known_kinds(all, declaration.parameters) }
}

spec fn is_right_statement(all: Declarations, statement: Statement, in_scope: [Parameter]) -> Bool {
  match statement.form {
    :do(call) => is_right_call(all, call, :action, in_scope)
    :use(call) => is_right_call(all, call, :tree, in_scope)
    :when(condition)
      | :only_while(condition)
      | :wait_until(condition) => every call in conditions.mentioned(condition) {
        is_right_call(all, call, :fact, in_scope)
      }
    :sequence | :choice | :interruptible_choice | :otherwise | :within(_) => true
  }
}

spec fn has_right_calls(all: Declarations, declaration: Declaration) -> Bool {
  :tree(body) = declaration.meaning else return true
  every statement in body { is_right_statement(all, statement, declaration.parameters) }
}
