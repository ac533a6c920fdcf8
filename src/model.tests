// A plain behavior tree, written from the README's rules, to compare the command with. Unlike the
// engine, it ticks recursively from the root, and each block remembers its child. It calls none
// of the program's code.
import ./drawn { Call, Scenario, Sort, Statement, Step, Test }

type Status = running | succeeded | failed

// A statement in one use of its tree, with the arguments of that use filled in.
type Part {
  sort: Sort,
  place: Text,
  children: List<Part> = [],
  current: Int = 0,
  is_active: Bool = false,
  is_held_back: Bool = false,
  since: Int = 0,            // the step in which it last started
  notes: List<Text> = [],    // on this step
  visits: List<Visit> = [],  // that have ended
}

type Visit { steps: List<Int>, text: Text }

// `finished` holds the outcome of the action that was running, if this step gives it one.
type Scene {
  step: Int = 0,
  true_facts: Set<Text> = Set(),
  finished: Status? = none,
  is_in_due_block: Bool = false,
  log: List<Text> = [],
}

fn Scene.passes(self, test: Test) -> Bool {
  match test {
    :fact(call) => @true_facts.has(call.spelled())
    :negated(inner) => not @passes(inner)
    :both(parts) => parts.count(part => @passes(part)) == parts.size
    :either(parts) => parts.count(part => @passes(part)) > 0
  }
}

fn Part.tick(edit self, edit scene: Scene) -> Status {
  is_new = not @is_active
  if is_new and @sort is :when(test) | :only_while(test) and not scene.passes(test) {
    @notes.push("condition is false")
    return :failed
  }

  if is_new { @start(edit scene) }
  may_give_up = @is_due(scene) and not scene.is_in_due_block
  if may_give_up { scene.is_in_due_block = true }
  status: Status = match copy @sort {
    :act(_) if is_new => :running
    :act(_) => scene.finished.take() else :running
    :wait(test) => if scene.passes(test) { :succeeded } else { :running }
    :sequence | :otherwise | :use(_) | :when(_) | :only_while(_) | :within(_) =>
      @tick_children(edit scene, :succeeded)
    :choice(is_interruptible) => {
      higher = @children[..@current].find_where(child => {
        child.sort is :when(test) and scene.passes(test) and not child.is_held_back
      })

      if is_interruptible and not scene.is_in_due_block and higher is some(branch) {
        @children[@current].halt(edit scene)
        @current = branch
      }

      @tick_children(edit scene, :failed)
    }
  }

  if may_give_up {
    scene.is_in_due_block = false
    if status is :running {
      for edit child in @children { child.halt(edit scene) }
      @end(edit scene, if @sort is :within(_) { "timed out" } else { "gave up" })
      return :failed
    }
  }

  if status is :failed and @sort is :when(_) { @is_held_back = true }
  if status is not :running { @end(edit scene, status.name) }
  status
}

fn Part.is_due(self, scene: Scene) -> Bool {
  if @sort is :within(steps) { return scene.step == @since + steps }
  @sort is :only_while(test) and not scene.passes(test)
}

fn Part.start(edit self, edit scene: Scene) {
  @is_active = true
  @current = 0
  @since = scene.step
  @note(edit scene, "started")
}

fn Part.end(edit self, edit scene: Scene, ending: Str) {
  @is_active = false
  @visits.push(@visit_until(scene.step, ending))
  @note(edit scene, ending)
}

fn Part.note(edit self, edit scene: Scene, note: Str) {
  @notes.push(note)
  if @sort is :act(action) { scene.log.push("{action.spelled()} {note}") }
}

fn Part.visit_until(self, step: Int, ending: Str) -> Visit {
  text = if @since == step { "{step} {ending}" } else { "{@since}-{step} {ending}" }
  Visit { steps: List.filled_by(step - @since + 1, at => @since + at), text }
}

fn Part.tick_children(edit self, edit scene: Scene, moves_on: Status) -> Status {
  while @current < @children.size {
    if scene.is_in_due_block and not @children[@current].is_active { return :running }
    status = @children[@current].tick(edit scene)
    if status != moves_on { return status }
    @current += 1
  }

  moves_on
}

fn Part.halt(edit self, edit scene: Scene) {
  if not @is_active { return }
  for edit child in @children { child.halt(edit scene) }
  ending: Text = match @sort {
    :act(_) => if scene.finished.take() is some(status) { status.name } else { "canceled" }
    :wait(test) => if scene.passes(test) { "succeeded" } else { "canceled" }
    else => "interrupted"
  }

  @end(edit scene, ending)
}

// Ends a step. A false condition releases its branch, whether or not its choice is running.
fn Part.release(edit self, scene: Scene) {
  if @sort is :when(test) and not scene.passes(test) { @is_held_back = false }
  for edit child in @children { child.release(scene) }
}

fn Part.note_held_back(edit self) {
  is_running_choice = @is_active and @sort is :choice(true)
  current = @current
  for at, edit child in @children {
    if is_running_choice and at < current and child.is_held_back and child.notes.is_empty() {
      child.notes.push("held back, as it already failed")
    }

    child.note_held_back()
  }
}

fn Part.clear_notes(edit self) {
  @notes.clear()
  for edit child in @children { child.clear_notes() }
}

// The value of each parameter of the tree that a statement is in.
type Values = Map<Text, Text>

fn filled_call(call: Call, values: Values) -> Call {
  Call { ..call, arguments: call.arguments.map(argument => values.get(argument) else argument) }
}

fn filled_test(test: Test, values: Values) -> Test {
  match test {
    :fact(call) => :fact(filled_call(call, values))
    :negated(inner) => :negated(filled_test(inner, values))
    :both(parts) => :both(parts.map(part => filled_test(part, values)))
    :either(parts) => :either(parts.map(part => filled_test(part, values)))
  }
}

fn part_for(scenario: Scenario, statement: Statement, values: Values) -> Part {
  sort: Sort = match statement.sort {
    :use(call) => return part_for_use(scenario, filled_call(call, values), statement.place)
    :act(call) => :act(filled_call(call, values))
    :wait(test) => :wait(filled_test(test, values))
    :when(test) => :when(filled_test(test, values))
    :only_while(test) => :only_while(filled_test(test, values))
    :sequence | :otherwise | :choice(_) | :within(_) => statement.sort
  }

  children = statement.children.map(child => part_for(scenario, child, values))
  Part { sort, place: statement.place, children }
}

fn part_for_use(scenario: Scenario, call: Call, place: Str) -> Part {
  tree = scenario.tree(call.name)
  var values = Values()
  for at, parameter in tree.heading.parameters { values[parameter.name] = call.arguments[at] }
  children = tree.body.map(child => part_for(scenario, child, values))
  Part { sort: :use(call), place, children }
}

fn root_of(scenario: Scenario) -> Part {
  part_for_use(scenario, scenario.root, scenario.tree(scenario.root.name).place)
}

// Every `and` or `or` that's inside something else is shown in parentheses.
fn worded(test: Test, is_inside: Bool = false) -> Text {
  joined = match test {
    :fact(call) => return call.spelled()
    :negated(inner) => return "not {worded(inner, true)}"
    :both(parts) => parts.map(part => worded(part, true)).join(" and ")
    :either(parts) => parts.map(part => worded(part, true)).join(" or ")
  }

  if is_inside { "({joined})" } else { joined }
}

// A line of the printed tree, and its part without the children.
type Row { text: Text, part: Part }

fn Part.rows(self, indent: Str = "") -> List<Row> {
  label: Text = match @sort {
    :use(call) if indent.is_empty() => "tree {call.spelled()}"
    :use(call) => "use {call.spelled()}"
    :act(call) => "do {call.spelled()}"
    :wait(test) => "wait until {worded(test)}"
    :when(test) => "when {worded(test)}"
    :only_while(test) => "only while {worded(test)}"
    :within(1) => "within 1 step"
    :within(steps) => "within {steps} steps"
    :sequence => "sequence"
    :otherwise => "otherwise"
    :choice(is_interruptible) => if is_interruptible { "interruptible choice" } else { "choice" }
  }

  var rows: List<Row> = [Row { text: "{indent}{label}", part: Part { ..self, children: [] } }]
  for child in @children { rows += child.rows("{indent}  ") }
  rows
}

// Lines up the statements after their places.
fn Part.placed_rows(self) -> List<Row> {
  rows = @rows()
  width = rows.map(row => row.part.place.size).max() else 0
  rows.map(row => Row { ..row, text: "{row.part.place.pad_end(width)}  {row.text}" })
}

// `annotate` gives each row's marker and notes.
fn Part.annotated(self, annotate: fn(Part) -> (Char, List<Text>)) -> Text {
  rows = @placed_rows()
  width = rows.map(row => row.text.size).max() else 0
  var text = ""
  for row in rows {
    (marker, notes) = annotate(row.part)
    text += "{marker} {row.text.pad_end(width)}  {notes.join(", ")}".trim_end()
    text += "\n"
  }

  text
}

// An outcome that a step gave to an action that wasn't running.
type Stray { step: Int, outcome: Text }

// All that `show`, `run` and `run --summary` print.
pub data Printed { show: Text, run: Text, summary: Text }

// `asked` is the two numbers of `--steps`.
pub fn printed(scenario: Scenario, asked: (Int, Int)? = none) -> Printed {
  var root = root_of(scenario), scene = Scene {}, steps = "", shown = List<Int>()
  var strays = List<Stray>()
  for step in scenario.steps {
    (text, ignored) = take_step(edit root, edit scene, step)
    strays += ignored.map(outcome => Stray { step: scene.step, outcome })
    if asked is some((from, to)) and not (from <= scene.step <= to) { continue }
    steps += text
    shown.push(scene.step)
  }

  extent: Text = match shown {
    _ if asked is none => scene.step.with_noun("step", "steps")
    [only] => "step {only}"
    else => "steps {shown[0]}-{shown[shown.size - 1]}"
  }

  heading = "Summary of {extent}\n"
  body = summarize(root, scene.step, shown)
  Printed {
    show: root.placed_rows().map(row => "{row.text}\n").join(""),
    run: steps + heading + line_for(strays.filter(stray => not shown.has(stray.step))) + body,
    summary: heading + line_for(strays) + body,
  }
}

fn line_for(strays: [Stray]) -> Text {
  first = strays.first() else return ""
  count = strays.size.with_noun("outcome", "outcomes")
  "  Ignored in steps not shown: {count}, first in step {first.step}: {first.outcome}\n"
}

// Returns the step's text, and the outcomes that it ignored.
fn take_step(edit root: Part, edit scene: Scene, step: Step) -> (Text, List<Text>) {
  scene = Scene { step: scene.step + 1, true_facts: scene.true_facts }
  root.clear_notes()
  active = root.rows().map(row => row.part).filter(part => part.is_active)
  var given = List<Text>(), accepted = List<Text>(), ignored = List<Text>()
  for entry in step.entries {
    match entry {
      :fact(call, is_true) => {
        fact = call.spelled()
        if is_true { scene.true_facts.add(fact) } else { _ = scene.true_facts.swap_remove(fact) }
        given.push("{fact} is {is_true}")
      }
      :outcome(call, is_success) => {
        outcome = "{call.spelled()} {if is_success { "succeeds" } else { "fails" }}"
        if active.any(part => part.sort == :act(call)) {
          scene.finished = if is_success { :succeeded } else { :failed }
          accepted.push(outcome)
        } else {
          ignored.push(outcome)
        }
      }
    }
  }

  _ = root.tick(edit scene)
  root.release(scene)
  root.note_held_back()
  var text = "Step {scene.step}{step.title.map(title => ": {title}") else ""}\n"
  for (label, items) in [
    ("Given", given + accepted),
    ("Ignored, as it wasn't running", ignored),
    ("Fielder", scene.log),
  ] {
    if not items.is_empty() { text += "  {label}: {items.join(", ")}\n" }
  }

  (text + root.annotated(part => part.annotation_in_step()) + "\n", ignored)
}

fn Part.annotation_in_step(self) -> (Char, List<Text>) {
  if not @is_active { return (' ', @notes) }
  if @sort is :act(_) | :wait(_) and @notes.is_empty() { return ('>', ["still running"]) }
  ('>', @notes)
}

fn Part.is_unvisited(self) -> Bool { @since == 0 }

fn Part.annotation_in_summary(self, last_step: Int, shown: [Int]) -> (Char, List<Text>) {
  if @is_unvisited() { return ('!', ["unvisited"]) }
  var visits = @visits
  if @is_active { visits.push(@visit_until(last_step, "still running")) }
  (' ', visits.filter(visit => visit.steps.any(step => shown.has(step))).map(visit => visit.text))
}

fn summarize(root: Part, last_step: Int, shown: [Int]) -> Text {
  rows = root.rows()
  unvisited = rows.count(row => row.part.is_unvisited())
  root.annotated(part => part.annotation_in_summary(last_step, shown))
    + "Unvisited: {unvisited.with_commas()} of {rows.size.with_noun("line", "lines")}\n"
}
