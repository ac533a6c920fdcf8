// Parses a tree file into declarations. Names and arguments are checked later, by library.stet.
import ./conditions { Condition }
import ./kinds { Values }
import ./source { Place, Problem, Source }
import ./tokens { Call, Name, Tokens }

pub data Declaration { name: Name, parameters: List<Parameter> = [], meaning: Meaning }

pub data Parameter { name: Name, kind: Name }

pub type Meaning = kind(Values) | fact | action | tree(body: List<Statement>)

// A body is a flat list in source order, so that deep nesting needs no recursion. A statement
// that's directly in the tree has depth 1, and a block's children follow it, one deeper.
pub data Statement { form: Form, place: Place, depth: Int } where depth >= 1

const max_steps = 1_000_000

pub type StepCount = Int where 1 <= it <= max_steps

pub type Form =
  | sequence
  | choice
  | interruptible_choice
  | when(Condition<Call>)
  | otherwise
  | only_while(Condition<Call>)
  | within(steps: StepCount)
  | do(Call)
  | use(Call)
  | wait_until(Condition<Call>)

// What may come next in a block whose `}` hasn't been read yet.
type OpenBlock = in_order | choice | interruptible_choice | after_otherwise

pub fn parse(source: Source) -> List<Declaration> {
  var tokens = Tokens.new(source), declarations = List<Declaration>()
  while not tokens.is_at_end() { declarations.push(parse_declaration(edit tokens)) }
  declarations
}

fn parse_declaration(edit tokens: Tokens) -> Declaration {
  if tokens.eat_word("kind") {
    name = tokens.name("a name")
    tokens.expect_mark("=")
    var values: List<Name> = [tokens.name("a value")]
    while tokens.eat("|") { values.push(tokens.name("a value")) }
    return Declaration { name, meaning: :kind(Values.of(values)) }
  }

  if tokens.eat_word("fact") { return parse_heading(edit tokens, :fact) }
  if tokens.eat_word("action") { return parse_heading(edit tokens, :action) }
  if not tokens.eat_word("tree") { fail tokens.expected("`kind`, `fact`, `action` or `tree`") }
  var tree = parse_heading(edit tokens, :tree([]))
  tree.meaning = :tree(parse_body(edit tokens))
  tree
}

fn parse_heading(edit tokens: Tokens, take meaning: Meaning) -> Declaration {
  name = tokens.name("a name")
  parameters = tokens.parenthesized(inside => parse_parameter(edit inside))
  Declaration { name, parameters, meaning }
}

fn parse_parameter(edit tokens: Tokens) -> Parameter {
  name = tokens.name("a parameter")
  tokens.expect_mark(":")
  Parameter { name, kind: tokens.name("a kind") }
}

fn parse_body(edit tokens: Tokens) -> List<Statement> {
  tokens.expect_mark("\{")
  var body = List<Statement>(), open: List<OpenBlock> = [:in_order]
  while open.last() is some(block) {
    if tokens.eat("}") {
      _ = open.pop()
      continue
    }

    place = tokens.place()
    form = parse_form(edit tokens)
    if placement_mistake(block, form) is some(message) { fail Problem { place, message } }
    body.push(Statement { form, place, depth: open.size })
    if form is :otherwise { open[open.size - 1] = :after_otherwise }

    inner = block_opened_by(form) else continue
    tokens.expect_mark("\{")
    if inner is not :in_order and tokens.eat("}") {
      fail Problem { place, message: "a choice needs at least one branch" }
    }

    open.push(inner)
  }

  body
}

fn parse_form(edit tokens: Tokens) -> Form {
  if tokens.eat_word("do") { return :do(tokens.call("an action")) }
  if tokens.eat_word("use") { return :use(tokens.call("a tree")) }
  if tokens.eat_word("sequence") { return :sequence }
  if tokens.eat_word("choice") { return :choice }
  if tokens.eat_word("when") { return :when(conditions.parse(edit tokens)) }
  if tokens.eat_word("otherwise") { return :otherwise }
  if tokens.eat_word("interruptible") {
    tokens.expect_word("choice")
    return :interruptible_choice
  }

  if tokens.eat_word("only") {
    tokens.expect_word("while")
    return :only_while(conditions.parse(edit tokens))
  }

  if tokens.eat_word("within") {
    steps = tokens.number(1, max_steps)
    if not tokens.eat_word("step") { tokens.expect_word("steps") }
    return :within(steps)
  }

  if not tokens.eat_word("wait") { fail tokens.expected("a statement, such as `do`, or `}`") }
  tokens.expect_word("until")
  :wait_until(conditions.parse(edit tokens))
}

fn block_opened_by(form: Form) -> OpenBlock? {
  match form {
    :sequence | :when(_) | :otherwise | :only_while(_) | :within(_) => :in_order
    :choice => :choice
    :interruptible_choice => :interruptible_choice
    :do(_) | :use(_) | :wait_until(_) => none
  }
}

fn placement_mistake(block: OpenBlock, form: Form) -> Text? {
  is_branch = form is :when(_) | :otherwise
  match block {
    :in_order if is_branch => "`when` and `otherwise` belong directly inside a choice"
    :interruptible_choice if not is_branch =>
      "a branch of an interruptible choice begins with `when` or `otherwise`"
    :after_otherwise => "`otherwise` has to be the last branch of its choice"
    :in_order | :choice | :interruptible_choice => none
  }
}
