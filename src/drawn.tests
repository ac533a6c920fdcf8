// Draws random trees and timelines that have no mistakes. It calls none of the program's code.
import random { Rng }

pub table Kind | written: Str | values: [Str; 2] {
  end          | "End"        | ["keeper", "bowler"]
  pace         | "Pace"       | ["jog", "sprint"]
}

pub data Parameter { name: Text, kind: Kind }

pub data Heading { name: Text, parameters: List<Parameter> = [] }

const end = Parameter { name: "end", kind: :end }
const from = Parameter { name: "from", kind: :end }
const pace = Parameter { name: "pace", kind: :pace }

pub const facts: List<Heading> = [
  Heading { name: "a" },
  Heading { name: "b" },
  Heading { name: "ready", parameters: [end] },
  Heading { name: "nearing", parameters: [pace, end] },
]

pub const actions: List<Heading> = [
  Heading { name: "chase" },
  Heading { name: "throw", parameters: [end] },
  Heading { name: "relay", parameters: [from, end] },
  Heading { name: "back_up", parameters: [end, pace] },
]

// Trees share these few names, so that one often means something else in the tree that's used.
pub const parameter_names: List<Text> = ["end", "from", "pace", "to"]

pub data Call { name: Text, arguments: List<Text> = [] }

pub fn Call.spelled(self) -> Text {
  if @arguments.is_empty() { @name } else { "{@name}({@arguments.join(", ")})" }
}

pub type Test = fact(Call) | negated(Test) | both(List<Test>) | either(List<Test>)

pub type Sort =
  | act(Call)
  | use(Call)
  | wait(Test)
  | when(Test)
  | only_while(Test)
  | within(steps: Int)
  | sequence
  | otherwise
  | choice(is_interruptible: Bool)

// A `place` is a file and a line, which are filled in when the trees are written out.
pub data Statement { sort: Sort, children: List<Statement> = [], place: Text = "" }

pub data Definition { heading: Heading, body: List<Statement>, place: Text = "" }

pub type Entry = fact(Call, is_true: Bool) | outcome(Call, is_success: Bool)

pub data Step { title: Text?, entries: List<Entry> }

pub data Scenario { trees: List<Definition>, root: Call, steps: List<Step> }

pub fn Scenario.tree(self, name: Str) -> read Definition {
  @trees.first_where(tree => tree.heading.name == name) else panic("no tree is named {name}")
}

// Lists the names of the trees that these statements use directly.
pub fn trees_used(body: [Statement]) -> List<Text> {
  var names = List<Text>()
  for statement in body {
    if statement.sort is :use(call) { names.push(call.name) }
    names += trees_used(statement.children)
  }

  names
}

// Each tree may use the `shared` ones that were drawn before it.
type Author { rng: Rng, in_scope: List<Parameter> = [], shared: List<Heading> = [] }

pub fn scenario(seed: u64) -> Scenario {
  var author = Author { rng: random.new(seed) }, trees = List<Definition>()
  for number in 0..3 {
    heading = author.heading("shared{number}", author.rng.below(4))
    trees.push(Definition { heading, body: author.body(1) })
    author.shared.push(heading)
  }

  top = author.heading("top", [0, 0, 1, 2][author.rng.below(4)])
  var first = author.choice(2)
  if author.rng.below(4) == 0 { first = author.limited([first]) }
  trees.push(Definition { heading: top, body: [first, author.statement(1)] })
  author.in_scope.clear()
  root = author.call([top])
  Scenario { trees, root, steps: List.filled_by(1 + author.rng.below(40), _ => author.step()) }
}

// Begins a tree, and brings its parameters into scope.
fn Author.heading(edit self, name: Str, parameter_count: Int) -> Heading {
  var names = parameter_names
  @rng.shuffle(edit names)
  @in_scope = names[..parameter_count].map(one => {
    Parameter { name: one, kind: if @rng.below(3) > 0 { :end } else { :pace } }
  })

  Heading { name, parameters: @in_scope }
}

fn Author.call(edit self, choices: [Heading]) -> Call {
  called = choices[@rng.below(choices.size)]
  Call { name: called.name, arguments: called.parameters.map(one => @argument(one.kind)) }
}

fn Author.argument(edit self, kind: Kind) -> Text {
  passed_on = @in_scope.filter(parameter => parameter.kind == kind)
  if passed_on.is_empty() or @rng.below(4) == 0 { return kind.values[@rng.below(2)] }
  passed_on[@rng.below(passed_on.size)].name
}

fn Author.test(edit self, depth: Int) -> Test {
  match @rng.below(if depth > 0 { 7 } else { 1 }) {
    0..=3 => :fact(@call(facts))
    4 => :negated(@test(depth - 1))
    5 => :both(List.filled_by(2 + @rng.below(2), _ => @test(depth - 1)))
    else => :either(List.filled_by(2 + @rng.below(2), _ => @test(depth - 1)))
  }
}

fn Author.body(edit self, depth: Int) -> List<Statement> {
  count = [0, 1, 1, 1, 2, 2, 3][@rng.below(7)]
  List.filled_by(count, _ => @statement(depth))
}

fn Author.statement(edit self, depth: Int) -> Statement {
  match @rng.below(if depth > 0 { 13 } else { 5 }) {
    0 => Statement { sort: :wait(@test(3)) }
    1 | 2 if not @shared.is_empty() => Statement { sort: :use(@call(@shared)) }
    1..=4 => Statement { sort: :act(@call(actions)) }
    5 => Statement { sort: :sequence, children: @body(depth - 1) }
    6..=9 => @choice(depth - 1)
    else => @limited(@body(depth - 1))
  }
}

// Puts statements in a block that can give up, and now and then puts that in another.
fn Author.limited(edit self, take children: List<Statement>) -> Statement {
  sort: Sort = if @rng.below(2) == 0 {
    :only_while(:negated(@test(1)))
  } else {
    :within(1 + @rng.below(4))
  }

  block = Statement { sort, children }
  if @rng.below(3) > 0 { block } else { @limited([block] + @body(0)) }
}

fn Author.choice(edit self, depth: Int) -> Statement {
  is_interruptible = @rng.below(3) > 0
  var branches = List<Statement>()
  for _ in 0..=@rng.below(3) {
    if is_interruptible or @rng.below(3) > 0 {
      branches.push(Statement { sort: :when(@test(3)), children: @body(depth) })
    } else {
      branches.push(@statement(depth))
    }
  }

  if @rng.below(3) > 0 {
    branches.push(Statement { sort: :otherwise, children: @body(depth) })
  }

  Statement { sort: :choice(is_interruptible), children: branches }
}

fn Author.step(edit self) -> Step {
  var entries = List<Entry>()
  for call in facts.flat_map(fact => every_call(fact)) {
    if @rng.below(4) == 0 { entries.push(:fact(call, @rng.below(2) == 0)) }
  }

  for call in actions.flat_map(action => every_call(action)) {
    if @rng.below(2) == 0 { entries.push(:outcome(call, @rng.below(3) > 0)) }
  }

  @rng.shuffle(edit entries)
  titles: List<Text?> = [none, none, "Edged", " # Café step"]
  Step { title: titles[@rng.below(titles.size)], entries }
}

fn every_call(heading: Heading) -> List<Call> {
  var calls: List<Call> = [Call { name: heading.name }]
  for parameter in heading.parameters {
    calls = calls.flat_map(call => parameter.kind.values.map(value => {
      Call { ..call, arguments: call.arguments + ["{value}"] }
    }))
  }

  calls
}
