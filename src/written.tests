// Writes a drawn scenario out as files, with its declarations in any order and a random layout.
import random { Rng }
import ./drawn { Call, Definition, Heading, Kind, Scenario, Statement, Step, Test }

// Each "\n" in a gap is written as any one of the line ends.
const gaps: List<Text> = [" ", " ", " ", " ", " ", "\t", "\n", "\n  ", "#\n#\n", " # é do }\n"]
const line_ends: List<Text> = ["\n", "\r\n", "\r"]

pub type Page {
  pub readonly name: Text,
  pub readonly text: Text = "",
  pub readonly spots: List<Spot> = [],
  line: Int = 1,
  line_start: Int = 0,
  declaring: Heading? = none,
  rng: Rng,
}

pub table Wanted | words: Str {
  kind           | "a kind"
  fact           | "a fact"
  action         | "an action"
  tree           | "a tree"
}

// Where a declared name is mentioned. It and its arguments are the bytes in `start..end`.
pub data Spot {
  call: Call,
  wanted: Wanted,
  inside: Heading?,  // This is none in a timeline.
  start: Int,
  end: Int,
  line: Int,
  column: Int,
}

// The pages are two tree files and then the timeline. `arguments` names the files and the tree.
pub data Project { scenario: Scenario, pages: List<Page>, arguments: Text }

type Declared = kind(Kind) | fact(Heading) | action(Heading) | tree(Int)

pub fn project(seed: u64) -> Project {
  var scenario = drawn.scenario(seed), rng = random.new(~seed)
  var pages = ["a.bt", "other.bt", "t"].map(name => {
    Page { name, rng: random.new(u64(rng.below(1 << 32))) }
  })

  var declarations = Kind.all.map(kind => Declared.kind(kind))
    + drawn.facts.map(fact => Declared.fact(fact))
    + drawn.actions.map(action => Declared.action(action))
    + List.filled_by(scenario.trees.size, at => Declared.tree(at))
  rng.shuffle(edit declarations)
  for declared in declarations {
    edit page = pages[rng.below(2)]
    match declared {
      :kind(kind) => page.words("kind {kind.written} = {kind.values.join(" | ")}")
      :fact(heading) => _ = page.heading("fact", heading)
      :action(heading) => _ = page.heading("action", heading)
      :tree(at) => page.tree(edit scenario.trees[at])
    }
  }

  for step in scenario.steps { pages[2].step(step) }
  Project { arguments: "a.bt other.bt{tree_option(scenario)}", scenario, pages }
}

// Only names the root if the command can't be expected to find it.
fn tree_option(scenario: Scenario) -> Text {
  used = scenario.trees.flat_map(tree => drawn.trees_used(tree.body))
  unused = scenario.trees.map(tree => tree.heading).filter(heading => not used.has(heading.name))
  candidates = unused.filter(heading => heading.parameters.is_empty())
  if candidates is [only] and only.name == scenario.root.name { return "" }
  " --tree '{scenario.root.spelled()}'"
}

fn Page.gap(edit self) {
  gap = gaps[@rng.below(gaps.size)]
  if @text.ends_with("\"") and gap.starts_with("#") { @text += " " }  // It can't touch a title.
  @text += gap.replace("\n", line_ends[@rng.below(line_ends.size)])
  if gap.cut_last('\n').1 is some(indent) { @line_start = @text.size - indent.size }
  @line += gap.count("\n")
}

fn Page.words(edit self, words: Str) {
  for word in words.words() {
    @gap()
    @text += word
  }
}

// Writes a word, and returns its file and line.
fn Page.placed(edit self, word: Str) -> Text {
  @words(word)
  "{@name}:{@line}"
}

// Writes punctuation, which needs no gap before it.
fn Page.mark(edit self, mark: Str) {
  if @rng.below(4) == 0 { @gap() }
  @text += mark
}

// Returns the place of the name.
fn Page.heading(edit self, keyword: Str, heading: Heading) -> Text {
  @declaring = heading
  @words(keyword)
  place = @placed(heading.name)
  for at, parameter in heading.parameters {
    @mark(if at == 0 { "(" } else { "," })
    @words("{parameter.name}:")
    @call(Call { name: parameter.kind.written }, :kind)
  }

  if not heading.parameters.is_empty() { @mark(")") }
  place
}

fn Page.tree(edit self, edit tree: Definition) {
  tree.place = @heading("tree", tree.heading)
  @block(edit tree.body)
}

fn Page.block(edit self, edit body: List<Statement>) {
  @mark("\{")
  for edit statement in body { @statement(edit statement) }
  @mark("}")
}

fn Page.statement(edit self, edit statement: Statement) {
  statement.place = @placed(match statement.sort {
    :act(_) => "do"
    :use(_) => "use"
    :wait(_) => "wait"
    :when(_) => "when"
    :only_while(_) => "only"
    :within(_) => "within"
    :sequence => "sequence"
    :otherwise => "otherwise"
    :choice(is_interruptible) => if is_interruptible { "interruptible" } else { "choice" }
  })

  match statement.sort {
    :act(call) => return @call(call, :action)
    :use(call) => return @call(call, :tree)
    :wait(test) => {
      @words("until")
      return @test(test)
    }
    :when(test) => @test(test)
    :only_while(test) => {
      @words("while")
      @test(test)
    }
    :choice(is_interruptible) => if is_interruptible { @words("choice") }
    :within(steps) => @words("{steps} {["step", "steps"][@rng.below(2)]}")
    :sequence | :otherwise => {}
  }

  @block(edit statement.children)
}

fn Page.call(edit self, call: Call, wanted: Wanted) {
  @gap()
  start = @text.size
  line = @line
  column = 1 + @text[@line_start..].char_count()
  @text += call.name
  has_parentheses = not call.arguments.is_empty() or (wanted is not :kind and @rng.below(8) == 0)
  if has_parentheses { @mark("(") }
  for at, argument in call.arguments {
    if at > 0 { @mark(",") }
    @mark(argument)
  }

  if has_parentheses { @mark(")") }
  @spots.push(Spot { call, wanted, inside: @declaring, start, end: @text.size, line, column })
}

// Puts the test in parentheses if it binds less tightly than is `needed`, and now and then anyway.
fn Page.test(edit self, test: Test, needed: Int = 0) {
  tightness = match test {
    :either(_) => 0
    :both(_) => 1
    :fact(_) | :negated(_) => 2
  }

  is_grouped = tightness < needed or @rng.below(8) == 0
  if is_grouped { @words("(") }
  match test {
    :fact(call) => @call(call, :fact)
    :negated(inner) => {
      @words("not")
      @test(inner, tightness)
    }
    :both(parts) | :either(parts) => for at, part in parts {
      if at > 0 {
        @words(if test is :both(_) { "and" } else { "or" })
      }

      @test(part, tightness + 1)
    }
  }

  if is_grouped { @mark(")") }
}

fn Page.step(edit self, step: Step) {
  @words("step")
  if step.title is some(title) { @mark("\"{title}\"") }
  for entry in step.entries {
    match entry {
      :fact(call, is_true) => {
        @call(call, :fact)
        @words("is {is_true}")
      }
      :outcome(call, is_success) => {
        @call(call, :action)
        @words(if is_success { "succeeds" } else { "fails" })
      }
    }
  }
}
