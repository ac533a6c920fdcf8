// The declarations of all the files together, with every name and argument checked.
import graph
import ./conditions
import ./source { Problem, Refusal, Source }
import ./syntax { Declaration, Meaning, Statement }
import ./tokens { Call, Name, Tokens }

// Only `load` makes one, so nothing can run files that haven't passed the checks.
pub type Library {
  pub readonly declarations: Map<Text, Declaration> = Map(),
  values: Set<Text> = Set(),  // of every kind
}

pub table Category | with_article: Str {
  kind             | "a kind"
  fact             | "a fact"
  action           | "an action"
  tree             | "a tree"
}

// Fails with every mistake that it finds. Names are only checked once all the files parse.
pub fn load(sources: [Source]) -> Library {
  var declarations = List<Declaration>(), problems = List<Problem>()
  for source in sources {
    declarations += syntax.parse(source) catch problem {
      problems.push(problem)
      continue
    }
  }

  if not problems.is_empty() { fail Refusal { problems } }

  var library = Library {}
  for declaration in declarations { library.declare(declaration) }
  problems += repeated(declarations.map(declaration => declaration.name))
  for declaration in declarations { problems += library.check_declaration(declaration) }
  problems += library.check_cycles()
  if not problems.is_empty() { fail Refusal { problems } }

  library
}

fn Library.declare(edit self, declaration: Declaration) {
  if @declarations.has(declaration.name.text) { return }  // `repeated` reports it.
  @declarations[declaration.name.text] = declaration
  if declaration.meaning is :kind(values) { @values.extend(values.map(value => value.text)) }
}

fn repeated(names: [Name]) -> List<Problem> {
  var first_seen = Map<Text, Name>(), problems = List<Problem>()
  for name in names {
    if first_seen.get(name.text) is some(first) {
      problems.push(name.problem("is already declared at {first.place.file_and_line()}"))
    } else {
      first_seen[name.text] = name
    }
  }

  problems
}

fn Library.check_declaration(self, declaration: Declaration) -> List<Problem> {
  var problems = repeated(declaration.parameters.map(parameter => parameter.name))
  for parameter in declaration.parameters {
    if @check_name(parameter.kind, :kind) is some(problem) { problems.push(problem) }
    if @values.has(parameter.name.text) {
      problems.push(parameter.name.problem("is a value, so it can't also name a parameter"))
    }
  }

  match declaration.meaning {
    :kind(values) => problems += repeated(values)
    :fact | :action => {}
    :tree(body) => for statement in body {
      for (call, category) in calls_in(statement) {
        problems += @check_call(call, category, declaration.parameters)
      }
    }
  }

  problems
}

fn calls_in(statement: Statement) -> List<(Call, Category)> {
  match statement.form {
    :do(call) => [(call, :action)]
    :use(call) => [(call, :tree)]
    :when(condition) | :wait_until(condition) =>
      conditions.facts_in(condition).map(call => (call, Category.fact))
    :sequence | :choice | :interruptible_choice | :otherwise => []
  }
}

fn category_of(meaning: Meaning) -> Category {
  match meaning {
    :kind(_) => :kind
    :fact => :fact
    :action => :action
    :tree(_) => :tree
  }
}

fn Library.check_name(self, name: Name, wanted: Category) -> Problem? {
  declaration =
    @declarations.get(name.text) else return name.problem("isn't declared as {wanted.with_article}")
  actual = category_of(declaration.meaning)
  if actual == wanted { return none }
  name.problem("is {actual.with_article}, not {wanted.with_article}")
}

// `in_scope` holds the parameters of the tree that the call is in, if it's in one.
pub fn Library.check_call(
  self,
  call: Call,
  wanted: Category,
  in_scope: [syntax.Parameter] = [],
) -> List<Problem> {
  if @check_name(call.name, wanted) is some(problem) { return [problem] }
  parameters = @declaration(call.name.text).parameters
  if call.arguments.size != parameters.size {
    takes = parameters.size.with_noun("argument", "arguments")
    return [call.name.problem("takes {takes}, but is given {call.arguments.size}")]
  }

  var problems = List<Problem>()
  for at, argument in call.arguments {
    if @check_argument(argument, parameters[at].kind.text, in_scope) is some(problem) {
      problems.push(problem)
    }
  }

  problems
}

fn Library.check_argument(
  self,
  argument: Name,
  kind: Str,
  in_scope: [syntax.Parameter],
) -> Problem? {
  if in_scope.first_where(parameter => parameter.name.text == argument.text) is some(passed_on) {
    if passed_on.kind.text == kind { return none }
    return argument.problem("is of kind {passed_on.kind.text}, but {kind} is needed here")
  }

  // A kind that doesn't exist is reported once, where the parameter is declared.
  :kind(values) = (try @declarations.get(kind)).meaning else return none
  if values.any(value => value.text == argument.text) { return none }
  argument.problem(
    "isn't a value of {kind}, which has {values.map(value => value.text).join(", ")}"
  )
}

fn Library.check_cycles(self) -> List<Problem> {
  :cycle(names) = graph.dependency_order(@declarations.keys(), @tree_uses()) else return []
  [@declaration(names[0]).name.problem("uses itself: {names.join(" -> ")} -> {names[0]}")]
}

// Lists a pair of names for each `use` of a declared tree: the user, and the tree that's used.
fn Library.tree_uses(self) -> List<(Text, Text)> {
  var pairs = List<(Text, Text)>()
  for user, declaration in @declarations {
    :tree(body) = declaration.meaning else continue
    for statement in body {
      if statement.form is :use(call) and @declarations.has(call.name.text) {
        pairs.push((user, call.name.text))
      }
    }
  }

  pairs
}

pub fn Library.declaration(self, name: Str) -> read Declaration {
  @declarations.get(name) else panic("a name is checked before it's looked up")
}

pub fn Library.count(self, category: Category) -> Int {
  @declarations.count((_, declaration) => category_of(declaration.meaning) == category)
}

// Why the tree to follow couldn't be chosen.
pub data NoRoot { message: Text }

// Chooses the tree to follow: the one that's asked for, as in "return_ball(keeper)", or else the
// only one that has no parameters and that no other tree uses.
pub fn Library.root(self, asked_for: Str?) -> Call {
  if asked_for is some(text) {
    return @parse_root(text) catch problem { fail NoRoot { message: "--tree: {problem.message}" } }
  }

  used = Set.of(@tree_uses().map(((_, name)) => name))
  candidates = @declarations.values().filter(one => {
    one.meaning is :tree(_) and one.parameters.is_empty() and not used.has(one.name.text)
  })

  if candidates is [only] { return Call { name: only.name, arguments: [] } }
  if candidates.is_empty() {
    fail NoRoot { message: "there's no top-level tree without parameters, so name one with --tree" }
  }

  names = candidates.map(one => one.name.text).join(", ")
  fail NoRoot { message: "choose a tree with --tree, such as one of {names}" }
}

fn Library.parse_root(self, text: Str) -> Call {
  option = Source { name: "--tree", text }
  var input = Tokens.new(option)
  call = input.call("a tree")
  if not input.is_at_end() { fail input.expected("nothing more") }
  if @check_call(call, :tree).first() is some(problem) { fail problem }
  call
}
