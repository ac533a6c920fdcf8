// Prints a tree as annotated source: a marker, a file and line, the statement and a note.
import printf
import ./engine { Change, Event, Fielder }
import ./history { History, Visit }
import ./ignored { Tally, sift }
import ./step_range { StepRange, spell_span }
import ./timeline { Outcome, Step }
import ./tree { Tree }

// The lines of a tree, laid out once and then annotated for each step. Indents and padding can be
// far larger than the tree, so they're only added to one row at a time, as it's printed.
pub type Listing { rows: List<Row>, width: Int }

type Row { place: Text, indent: Int, label: Text }

fn Row.width(self) -> Int { @place.char_count() + @indent + @label.char_count() }

fn Row.text(self) -> Text { "{@place}{" ".repeat(@indent)}{@label}" }

pub fn Listing.of(tree: Tree) -> Listing {
  places = tree.nodes.map(node => node.line.place.file_and_line())
  place_width = widest(places.map(place => place.char_count()))
  var rows = List<Row>()
  for at, node in tree.nodes {
    place = places[at].pad_end(place_width)
    rows.push(Row { place, indent: 2 * (node.line.depth + 1), label: node.line.label })
  }

  Listing { width: widest(rows.map(row => row.width())), rows }
}

fn widest(widths: [Int]) -> Int { widths.max() else panic("a tree has at least one line") }

pub fn Listing.print_plain<E>(self, print: fn([u8]) fails E) {
  for row in @rows { print("{row.text()}\n") }
}

fn Listing.annotated(self, at: Int, marker: Char, note: Str) -> Text {
  text = @rows[at].text()
  if note.is_empty() { "{marker} {text}\n" } else { "{marker} {text.pad_end(@width)}  {note}\n" }
}

table describe_change(change: Change) -> Str {
  :started     => "started"
  :succeeded   => "succeeded"
  :failed      => "failed"
  :passed_over => "condition is false"
  :canceled    => "canceled"
  :interrupted => "interrupted"
  :gave_up     => "gave up"
  :timed_out   => "timed out"
}

fn describe_outcome(action: Str, outcome: Outcome) -> Text {
  if outcome is :succeeded { "{action} succeeds" } else { "{action} fails" }
}

// Says what the timeline gave in a step, and what became of the fielder's actions, in order.
pub fn step_heading(tree: Tree, number: Int, step: Step, events: [Event]) -> Text {
  var done = List<Text>()
  for event in events {
    :action(action) = tree.nodes[event.node].line.role else continue
    done.push("{action} {describe_change(event.change)}")
  }

  var given = step.facts.map((fact, is_true) => "{fact} is {is_true}"), ignored = List<Text>()
  sift(
    tree,
    step,
    events,
    on_used: (action, outcome) => given.push(describe_outcome(action, outcome)),
    on_ignored: (action, outcome) => ignored.push(describe_outcome(action, outcome)),
  )

  var heading = "Step {number}"
  if step.title is some(title) { heading += ": {printf.replace_control_chars(title)}" }
  "{heading}\n"
    + labeled("Given", given)
    + labeled("Ignored, as it wasn't running", ignored)
    + labeled("Fielder", done)
}

fn labeled(label: Str, items: [Text]) -> Text {
  if items.is_empty() { "" } else { "  {label}: {items.join(", ")}\n" }
}

// Marks the active path with `>`, and notes what happened to each line in a step.
pub fn Listing.print_step<E>(
  self,
  tree: Tree,
  events: [Event],
  fielder: Fielder,
  print: fn([u8]) fails E,
) {
  var notes = List.filled(@rows.size, List<Str>()), markers = List.filled(@rows.size, ' ')
  for event in events { notes[event.node].push(describe_change(event.change)) }
  if fielder.running is some(leaf) {
    for at in tree.path_from(leaf) { markers[at] = '>' }
    if notes[leaf].is_empty() { notes[leaf].push("still running") }
  }

  for branch in fielder.held_back {
    if notes[branch].is_empty() { notes[branch].push("held back, as it already failed") }
  }

  for at, note in notes { print(@annotated(at, markers[at], note.join(", "))) }
}

// Notes the steps in which each line ran, and marks the lines that never did with `!`. A line
// that only ran outside the range was still visited, so it has neither a note nor a mark.
pub fn Listing.print_summary<E>(
  self,
  history: History,
  range: StepRange?,
  not_shown: Tally,
  print: fn([u8]) fails E,
) {
  print("Summary of {describe_extent(range, history.step_count)}\n")
  if not_shown.first is some(first) {
    count = not_shown.count.with_noun("outcome", "outcomes")
    outcome = describe_outcome(first.action, first.outcome)
    print("  Ignored in steps not shown: {count}, first in step {first.step}: {outcome}\n")
  }

  var unvisited = 0
  for at, visits in history.visits {
    if history.is_unvisited(at) {
      unvisited += 1
      print(@annotated(at, '!', "unvisited"))
    } else {
      listed = if range is some(wanted) { history.visits_in(at, wanted) } else { visits }
      note = listed.map(visit => describe_visit(visit, history.step_count)).join(", ")
      print(@annotated(at, ' ', note))
    }
  }

  print("Unvisited: {unvisited.with_commas()} of {@rows.size.with_noun("line", "lines")}\n")
}

fn describe_extent(range: StepRange?, step_count: Int) -> Text {
  wanted = range else return step_count.with_noun("step", "steps")
  if wanted.first == wanted.last { "step {wanted}" } else { "steps {wanted}" }
}

fn describe_visit(visit: Visit, step_count: Int) -> Text {
  ending = visit.ending else return "{spell_span(visit.first_step, step_count)} still running"
  "{spell_span(visit.first_step, ending.step)} {describe_change(ending.change)}"
}
