// Finds the outcomes that a step ignored. A step that's printed lists its own, and a Tally counts
// those of all the other steps, for the summary.
import ./engine { Event, Fielder, World, advance }
import ./timeline { Outcome, Step }
import ./tree { Tree }

// Says whether a step ignored the outcome that it gave to an action. An outcome that's used is
// always the step's first event.
fn was_ignored(tree: Tree, events: [Event], action: Str) -> Bool {
  first = events.first() else return true
  :action(ended) = tree.nodes[first.node].line.role else return true
  ended != action or first.change is not :succeeded | :failed
}

// `Fielder.take_step` is proved to return what `advance` does in a world with the step's outcomes.
pub proof fn is_ignored_unless_running(tree: Tree, before: Fielder, world: World) {
  require if before.running is some(leaf) {
    0 <= leaf < tree.nodes.size and tree.nodes[leaf].is_leaf()
  }

  claim if advance(tree, before.running, before.held_back, before.starts, world) returns turn {
    every action, _ in world.outcomes {
      was_ignored(tree, turn.events, action) == not is_doing(tree, before.running, action)
    }
  }
}

spec fn is_doing(tree: Tree, running: Int?, action: Text) -> Bool {
  running is some(leaf)
    and 0 <= leaf < tree.nodes.size
    and tree.nodes[leaf].line.role is :action(doing)
    and doing == action
}

// Passes each of a step's outcomes, in order, to one of two functions, along with its action.
// `events` is what happened in the step.
pub fn sift(
  tree: Tree,
  step: Step,
  events: [Event],
  on_used: fn(Str, Outcome),
  on_ignored: fn(Str, Outcome),
) {
  for action, outcome in step.outcomes {
    if was_ignored(tree, events, action) {
      on_ignored(action, outcome)
    } else {
      on_used(action, outcome)
    }
  }
}

pub data Ignored { step: Int, action: Text, outcome: Outcome }

pub type Tally { pub readonly count: Int = 0, pub readonly first: Ignored? = none }
  claim if @first is none { @count == 0 } else { @count > 0 }

pub fn Tally.new() -> Tally {
  claim result.count == 0

  Tally {}
}

pub fn Tally.add_step(edit self, tree: Tree, number: Int, step: Step, events: [Event]) {
  spec added = step.outcomes.entry_list().filter(entry => was_ignored(tree, events, entry.key))

  // Each of the step's ignored outcomes is counted once, and the earliest of all is kept.
  claim @count == old @count + added.size
  claim if old @count == 0 and added.first() is some(entry) {
    @first == Ignored { step: number, action: entry.key, outcome: entry.value }
  } else {
    @first == old @first
  }

  sift(tree, step, events, on_used: (_, _) => {}, on_ignored: (action, outcome) => {
    @count += 1
    if @first is none { @first = Ignored { step: number, action, outcome } }
  })
}
