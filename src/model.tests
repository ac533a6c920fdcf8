// A plain behavior tree, written from the README's rules, for main.tests to compare the command
// with. Unlike the engine, it ticks recursively from the root, and each block remembers its child.
// It calls none of the program's code.
import ./drawn { Call, Scenario, Sort, Statement, Step, Test }

type Status = running | succeeded | failed

// A statement in one use of its tree, with the arguments of that use filled in.
type Part {
  sort: Sort,
  children: List<Part> = [],
  current: Int = 0,
  is_active: Bool = false,
  is_visited: Bool = false,
}

// `finished` holds the outcome of the action that was running, if this step gives it one.
type Scene { true_facts: Set<Text> = Set(), finished: Status? = none, log: List<Text> = [] }

fn Scene.passes(self, test: Test) -> Bool {
  match test {
    :fact(call) => @true_facts.has(call.spelled())
    :negated(inner) => not @passes(inner)
    :both(parts) => parts.count(part => @passes(part)) == parts.size
    :either(parts) => parts.count(part => @passes(part)) > 0
  }
}

fn Part.tick(edit self, edit scene: Scene) -> Status {
  is_new = not @is_active
  if is_new and @sort is :when(test) and not scene.passes(test) { return :failed }
  if is_new { @current = 0 }
  @is_visited = true
  status: Status = match copy @sort {
    :act(action) if is_new => {
      scene.log.push("{action.spelled()} started")
      :running
    }
    :act(_) => scene.finished.take() else :running
    :wait(test) => if scene.passes(test) { :succeeded } else { :running }
    :sequence | :otherwise | :use(_) | :when(_) => @tick_children(edit scene, :succeeded)
    :choice(is_interruptible) => {
      higher =
        @children[..@current].find_where(child => child.sort is :when(test) and scene.passes(test))
      if is_interruptible and higher is some(branch) {
        @children[@current].halt(edit scene)
        @current = branch
      }

      @tick_children(edit scene, :failed)
    }
  }

  @is_active = status is :running
  status
}

fn Part.tick_children(edit self, edit scene: Scene, moves_on: Status) -> Status {
  while @current < @children.size {
    status = @children[@current].tick(edit scene)
    if status != moves_on { return status }
    @current += 1
  }

  moves_on
}

fn Part.halt(edit self, edit scene: Scene) {
  if @is_active and @sort is :act(action) and scene.finished.take() is none {
    scene.log.push("{action.spelled()} canceled")
  }

  @is_active = false
  for edit child in @children { child.halt(edit scene) }
}

fn Part.all_parts(self) -> List<Part> {
  var parts: List<Part> = [Part { ..self, children: [] }]
  for child in @children { parts += child.all_parts() }
  parts
}

// The value of each parameter of the tree that a statement is in.
type Values = Map<Text, Text>

fn filled_call(call: Call, values: Values) -> Call {
  Call { ..call, arguments: call.arguments.map(argument => values.get(argument) else argument) }
}

fn filled_test(test: Test, values: Values) -> Test {
  match test {
    :fact(call) => :fact(filled_call(call, values))
    :negated(inner) => :negated(filled_test(inner, values))
    :both(parts) => :both(parts.map(part => filled_test(part, values)))
    :either(parts) => :either(parts.map(part => filled_test(part, values)))
  }
}

fn part_for(scenario: Scenario, statement: Statement, values: Values) -> Part {
  sort: Sort = match statement.sort {
    :use(call) => return part_for_use(scenario, filled_call(call, values))
    :act(call) => :act(filled_call(call, values))
    :wait(test) => :wait(filled_test(test, values))
    :when(test) => :when(filled_test(test, values))
    :sequence | :otherwise | :choice(_) => statement.sort
  }

  Part { sort, children: statement.children.map(child => part_for(scenario, child, values)) }
}

fn part_for_use(scenario: Scenario, call: Call) -> Part {
  tree = scenario.tree(call.name)
  var values = Values()
  for at, parameter in tree.heading.parameters { values[parameter.name] = call.arguments[at] }
  Part { sort: :use(call), children: tree.body.map(child => part_for(scenario, child, values)) }
}

// Returns each step's "Fielder" line, if any, and then the first character of each row of the tree,
// all on one line. The summary's rows come last.
pub fn run(scenario: Scenario) -> Text {
  var root = part_for_use(scenario, scenario.root), scene = Scene {}, output = ""
  for step in scenario.steps { output += take_step(edit root, edit scene, step) }
  output + root.all_parts().map(part => if part.is_visited { " " } else { "!" }).join("")
}

fn take_step(edit root: Part, edit scene: Scene, step: Step) -> Text {
  scene.log.clear()
  active = root.all_parts().filter(part => part.is_active)
  for entry in step.entries {
    match entry {
      :fact(call, true) => scene.true_facts.add(call.spelled())
      :fact(call, false) => _ = scene.true_facts.swap_remove(call.spelled())
      :outcome(call, is_success) => if active.any(part => part.sort == :act(call)) {
        status: Status = if is_success { :succeeded } else { :failed }
        scene.finished = status
        scene.log.push("{call.spelled()} {status.name}")
      }
    }
  }

  _ = root.tick(edit scene)
  var output = ""
  if not scene.log.is_empty() { output += "  Fielder: {scene.log.join(", ")}\n" }
  output + root.all_parts().map(part => if part.is_active { ">" } else { " " }).join("") + "\n"
}
