// A plain behavior tree, written from the README's rules, for main.tests to compare the command
// with. Unlike the engine, it ticks recursively from the root, and each block remembers its child.
// It calls none of the program's code.
import random { Rng }

const facts: List<Text> = ["a", "b", "ready(keeper)", "ready(bowler)"]
const actions: List<Text> = ["chase", "throw(keeper)", "throw(bowler)"]

type Test { fact: Text, wanted: Bool }

type Sort = act(Text) | wait(Test) | sequence | when(Test) | choice(is_interruptible: Bool)

type Status = running | succeeded | failed

type Part {
  sort: Sort,
  children: List<Part> = [],
  current: Int = 0,
  is_active: Bool = false,
  is_visited: Bool = false,
}

// `finished` holds the outcome of the action that was running, if this step gives it one.
type Scene { true_facts: Set<Text> = Set(), finished: Status? = none, log: List<Text> = [] }

fn Scene.passes(self, test: Test) -> Bool { @true_facts.has(test.fact) == test.wanted }

fn Part.tick(edit self, edit scene: Scene) -> Status {
  is_new = not @is_active
  if is_new and @sort is :when(test) and not scene.passes(test) { return :failed }
  if is_new { @current = 0 }
  @is_visited = true
  status: Status = match copy @sort {
    :act(action) if is_new => {
      scene.log.push("{action} started")
      :running
    }
    :act(_) => scene.finished.take() else :running
    :wait(test) => if scene.passes(test) { :succeeded } else { :running }
    :sequence | :when(_) => @tick_children(edit scene, :succeeded)
    :choice(is_interruptible) => {
      higher =
        @children[..@current].find_where(child => child.sort is :when(test) and scene.passes(test))
      if is_interruptible and higher is some(branch) {
        @children[@current].halt(edit scene)
        @current = branch
      }

      @tick_children(edit scene, :failed)
    }
  }

  @is_active = status is :running
  status
}

fn Part.tick_children(edit self, edit scene: Scene, moves_on: Status) -> Status {
  while @current < @children.size {
    status = @children[@current].tick(edit scene)
    if status != moves_on { return status }
    @current += 1
  }

  moves_on
}

fn Part.halt(edit self, edit scene: Scene) {
  if @is_active and @sort is :act(action) and scene.finished.take() is none {
    scene.log.push("{action} canceled")
  }

  @is_active = false
  for edit child in @children { child.halt(edit scene) }
}

fn Part.all_parts(self) -> List<Part> {
  var parts: List<Part> = [Part { ..self, children: [] }]
  for child in @children { parts += child.all_parts() }
  parts
}

// A piece of a tree file, and what it means. In a shared tree, both may mention the parameter
// `end`.
type Written { text: Text, part: Part }

fn Part.with_end(self, end: Str) -> Part {
  sort: Sort = match @sort {
    :act(action) => :act(action.replace("(end)", "({end})"))
    :wait(test) => :wait(Test { ..test, fact: test.fact.replace("(end)", "({end})") })
    :when(test) => :when(Test { ..test, fact: test.fact.replace("(end)", "({end})") })
    else => @sort
  }

  Part { sort, children: @children.map(child => child.with_end(end)) }
}

// Writes random trees. Each may use the `shared` ones that were written before it.
type Author { rng: Rng, ends: List<Text>, shared: List<Part> = [] }

fn Author.end(edit self) -> Text { @ends[@rng.below(@ends.size)] }

fn Author.test(edit self) -> (Text, Test) {
  fact: Text = if @rng.below(2) == 0 { facts[@rng.below(2)] } else { "ready({@end()})" }
  wanted = @rng.below(4) > 0
  (if wanted { fact } else { "not {fact}" }, Test { fact, wanted })
}

fn block(heading: Str, take sort: Sort, children: [Written]) -> Written {
  Written {
    text: "{heading} \{\n{children.map(child => child.text).join("\n")}\n}",
    part: Part { sort, children: children.map(child => child.part) },
  }
}

fn Author.body(edit self, depth: Int) -> List<Written> {
  count = [0, 1, 1, 1, 2, 2, 3][@rng.below(7)]
  List.filled_by(count, _ => @statement(depth))
}

fn Author.statement(edit self, depth: Int) -> Written {
  match @rng.below(if depth > 0 { 9 } else { 4 }) {
    0 => {
      (text, test) = @test()
      Written { text: "wait until {text}", part: Part { sort: :wait(test) } }
    }
    1 if not @shared.is_empty() => {
      number = @rng.below(@shared.size)
      end = @end()
      Written { text: "use shared{number}({end})", part: @shared[number].with_end(end) }
    }
    1..=3 => {
      action: Text = if @rng.below(3) == 0 { "chase" } else { "throw({@end()})" }
      Written { text: "do {action}", part: Part { sort: :act(action) } }
    }
    4 => block("sequence", :sequence, @body(depth - 1))
    else => @choice(depth - 1)
  }
}

fn Author.choice(edit self, depth: Int) -> Written {
  is_interruptible = @rng.below(3) > 0
  var branches = List<Written>()
  for _ in 0..=@rng.below(3) {
    if is_interruptible or @rng.below(3) > 0 {
      (text, test) = @test()
      branches.push(block("when {text}", :when(test), @body(depth)))
    } else {
      branches.push(@statement(depth))
    }
  }

  if @rng.below(3) > 0 { branches.push(block("otherwise", :sequence, @body(depth))) }
  block(
    if is_interruptible { "interruptible choice" } else { "choice" },
    :choice(is_interruptible),
    branches,
  )
}

// `expected` has each step's "Fielder" line, if any, and then the first character of each row of
// the tree, all on one line. The summary's rows come last.
pub data Case { trees: Text, timeline: Text = "", expected: Text = "" }

pub fn random_case(seed: u64) -> Case {
  var author = Author { rng: random.new(seed), ends: ["keeper", "bowler", "end", "end"] }
  var trees = "kind End = keeper | bowler  fact a  fact b  fact ready(end: End)\n"
  trees += "action chase  action throw(end: End)\n"
  for number in 0..2 {
    written = block("tree shared{number}(end: End)", :sequence, author.body(1))
    trees += "{written.text}\n"
    author.shared.push(written.part)
  }

  author.ends = ["keeper", "bowler"]
  top = block("tree top", :sequence, [author.choice(2), author.statement(1)])
  var case = Case { trees: trees + top.text }, root = top.part, scene = Scene {}
  for _ in 0..=author.rng.below(40) { case.add_step(edit author.rng, edit root, edit scene) }
  case.expected += root.all_parts().map(part => if part.is_visited { " " } else { "!" }).join("")
  case
}

fn Case.add_step(edit self, edit rng: Rng, edit root: Part, edit scene: Scene) {
  @timeline += "step\n"
  for fact in facts {
    if rng.below(4) > 0 { continue }
    is_true = rng.below(2) == 0
    @timeline += "{fact} is {is_true}\n"
    if is_true { scene.true_facts.add(fact) } else { _ = scene.true_facts.swap_remove(fact) }
  }

  scene.log.clear()
  for action in actions {
    if rng.below(2) > 0 { continue }
    status: Status = if rng.below(3) > 0 { :succeeded } else { :failed }
    @timeline += if status is :succeeded { "{action} succeeds\n" } else { "{action} fails\n" }
    if root.all_parts().any(part => part.is_active and part.sort == :act(action)) {
      scene.finished = status
      scene.log.push("{action} {status.name}")
    }
  }

  _ = root.tick(edit scene)
  if not scene.log.is_empty() { @expected += "  Fielder: {scene.log.join(", ")}\n" }
  @expected += root.all_parts().map(part => if part.is_active { ">" } else { " " }).join("") + "\n"
}
