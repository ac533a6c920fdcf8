// The declarations of all the files together. Every name and argument in them is checked, and no
// tree uses itself or is too large.
part soundness

import graph
import ./conditions
import ./sizes { LineCounts }
import ./source { Problem, Refusal, Source }
import ./syntax { Declaration, Meaning, Parameter, Statement }
import ./tokens { Call, Name }

// Only `load` makes one, so nothing can run files that haven't passed the checks.
pub type Library {
  pub readonly declarations: Map<Text, Declaration> = Map(),
  value_names: Set<Text> = Set(),  // of every kind
  pub readonly line_counts: LineCounts = Map(),
}
  claim every name, declaration in @declarations { declaration.name.text == name }
  claim sizes.are_right(@line_counts, @declarations)

pub table Category | with_article: Str {
  kind             | "a kind"
  fact             | "a fact"
  action           | "an action"
  tree             | "a tree"
}

// Fails with every mistake that it finds. Names are only checked once all the files parse, and
// sizes once there's no other mistake.
pub fn load(sources: [Source]) -> Library {
  // Files with an unknown name or a wrong argument anywhere in them are refused.
  claim if succeeds {
    has_known_kinds(result.declarations) and every _, declaration in result.declarations {
      has_right_calls(result.declarations, declaration)
    }
  }

  // Otherwise an argument could be checked as one parameter, and filled in as another.
  claim if succeeds {
    every _, declaration in result.declarations { has_distinct_parameters(declaration) }
  }

  // Only a tree that's within the limit has a count.
  claim if succeeds {
    sizes.has_every_tree(result.line_counts, result.declarations)
  }

  var declarations = List<Declaration>(), problems = List<Problem>()
  for source in sources {
    declarations += syntax.parse(source) catch problem {
      problems.push(problem)
      continue
    }
  }

  if not problems.is_empty() { fail Refusal { problems } }

  index_and_check(declarations)
}

// Checks names and arguments, then cycles, and then sizes, for which it counts each tree's lines.
fn index_and_check(declarations: [Declaration]) -> Library {
  // A library holds just what was declared, so no name has two meanings.
  claim if succeeds {
    holds_just(result.declarations, declarations)
      and has_known_kinds(result.declarations)
      and every declaration in declarations {
        has_right_calls(result.declarations, declaration) and has_distinct_parameters(declaration)
      }
  }

  claim if succeeds {
    sizes.has_every_tree(result.line_counts, result.declarations)
  }

  var library = index_by_name(declarations)
  var problems = repeated(declarations.map(declaration => declaration.name))
  problems += declarations.flat_map(declaration => library.check_declaration(declaration))
  order = library.order_by_use() catch cycle { fail Refusal { problems: problems + [cycle] } }
  if not problems.is_empty() { fail Refusal { problems } }

  library.line_counts = sizes.count_lines(library.declarations, order)
  library
}

fn index_by_name(declarations: [Declaration]) -> Library {
  claim if are_distinct(declarations.map(one => one.name)) {
    holds_just(result.declarations, declarations)
  }

  var library = Library {}
  for at, declaration in declarations {
    invariant if are_distinct(declarations.map(one => one.name)) {
      holds_just(library.declarations, declarations[..at])
    }

    library.declare(declaration)
  }

  library
}

fn Library.declare(edit self, declaration: Declaration) {
  if @declarations.has(declaration.name.text) { return }  // `repeated` reports it.
  @declarations[declaration.name.text] = declaration
  if declaration.meaning is :kind(values) {
    @value_names.extend(values.names.map(value => value.text))
  }
}

fn repeated(names: [Name]) -> List<Problem> {
  claim if result.is_empty() { are_distinct(names) }

  var first_seen = Map<Text, Name>(), problems = List<Problem>()
  for name in names {
    if first_seen.get(name.text) is some(first) {
      problems.push(name.problem("is already declared at {first.place.file_and_line()}"))
    } else {
      first_seen[name.text] = name
    }
  }

  problems
}

fn Library.check_declaration(self, declaration: Declaration) -> List<Problem> {
  claim if result.is_empty() { are_of_known_kinds(@declarations, declaration.parameters) }
  claim if result.is_empty() { has_distinct_parameters(declaration) }
  claim if result.is_empty() and has_known_kinds(@declarations) {
    has_right_calls(@declarations, declaration)
  }

  var problems = repeated(declaration.parameters.map(parameter => parameter.name))
  for parameter in declaration.parameters {
    if @check_name(parameter.kind, :kind) is some(problem) { problems.push(problem) }
    if @value_names.has(parameter.name.text) {
      problems.push(parameter.name.problem("is a value, so it can't also name a parameter"))
    }
  }

  match declaration.meaning {
    :kind(values) => problems += repeated(values.names)
    :fact | :action => {}
    :tree(body) =>
      problems += body.flat_map(statement => @check_statement(statement, declaration.parameters))
  }

  problems
}

fn Library.check_statement(self, statement: Statement, in_scope: [Parameter]) -> List<Problem> {
  claim if has_known_kinds(@declarations) and are_of_known_kinds(@declarations, in_scope) {
    result.is_empty() == is_right_statement(@declarations, statement, in_scope)
  }

  match statement.form {
    :do(call) => @check_call(call, :action, in_scope)
    :use(call) => @check_call(call, :tree, in_scope)
    :when(condition) | :only_while(condition) | :wait_until(condition) =>
      conditions.facts_in(condition).flat_map(call => @check_call(call, :fact, in_scope))
    :sequence | :choice | :interruptible_choice | :otherwise | :within(_) => []
  }
}

fn category_of(meaning: Meaning) -> Category {
  match meaning {
    :kind(_) => :kind
    :fact => :fact
    :action => :action
    :tree(_) => :tree
  }
}

fn Library.check_name(self, name: Name, wanted: Category) -> Problem? {
  declaration =
    @declarations.get(name.text) else return name.problem("isn't declared as {wanted.with_article}")
  actual = category_of(declaration.meaning)
  if actual == wanted { return none }
  name.problem("is {actual.with_article}, not {wanted.with_article}")
}

// `in_scope` holds the parameters of the tree that the call is in, if it's in one.
pub fn Library.check_call(
  self,
  call: Call,
  wanted: Category,
  in_scope: [Parameter] = [],
) -> List<Problem> {
  claim if has_known_kinds(@declarations) and are_of_known_kinds(@declarations, in_scope) {
    result.is_empty() == is_right_call(@declarations, call, wanted, in_scope)
  }

  if @check_name(call.name, wanted) is some(problem) { return [problem] }
  parameters = @declaration(call.name.text).parameters
  if call.arguments.size != parameters.size {
    takes = parameters.size.with_noun("argument", "arguments")
    return [call.name.problem("takes {takes}, but is given {call.arguments.size}")]
  }

  var problems = List<Problem>()
  for at, argument in call.arguments {
    if @check_argument(argument, parameters[at].kind.text, in_scope) is some(problem) {
      problems.push(problem)
    }
  }

  problems
}

fn Library.check_argument(self, argument: Name, kind: Str, in_scope: [Parameter]) -> Problem? {
  // A kind that doesn't exist is reported once, where the parameter is declared.
  :kind(values) = (try @declarations.get(kind)).meaning else return none
  if in_scope.first_where(parameter => parameter.name.text == argument.text) is some(passed_on) {
    if passed_on.kind.text == kind or @check_name(passed_on.kind, :kind) is not none { return none }
    return argument.problem("is of kind {passed_on.kind.text}, but {kind} is needed here")
  }

  if values.has(argument.text) { return none }
  argument.problem("isn't a value of {kind}, which has {values.describe()}")
}

// Lists the declared names, with each tree after those that it uses. Fails if a tree uses itself.
fn Library.order_by_use(self) -> List<Text> {
  match graph.dependency_order(@declarations.keys(), @tree_uses()) {
    :sorted(names) => names
    :cycle(names) => fail @cycle_problem(names)
  }
}

fn Library.cycle_problem(self, names: [Text]) -> Problem {
  @declaration(names[0]).name.problem("uses itself: {names.join(" -> ")} -> {names[0]}")
}

// Lists a pair of names for each `use` of a declared tree: the user, and the tree that's used.
pub fn Library.tree_uses(self) -> List<(Text, Text)> {
  var pairs = List<(Text, Text)>()
  for user, declaration in @declarations {
    :tree(body) = declaration.meaning else continue
    for statement in body {
      if statement.form is :use(call) and @declarations.has(call.name.text) {
        pairs.push((user, call.name.text))
      }
    }
  }

  pairs
}

pub fn Library.declaration(self, name: Str) -> read Declaration {
  @declarations.get(name) else panic("a name is checked before it's looked up")
}

pub fn Library.count(self, category: Category) -> Int {
  @declarations.count((_, declaration) => category_of(declaration.meaning) == category)
}
