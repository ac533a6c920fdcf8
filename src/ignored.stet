// Counts ignored outcomes over several steps, for the summary.
import ./engine { Event, was_ignored }
import ./timeline { Outcome, Step }
import ./tree { Tree }

pub data Ignored { step: Int, action: Text, outcome: Outcome }

pub type Tally { pub readonly count: Int = 0, pub readonly first: Ignored? = none }
  claim if @first is none { @count == 0 } else { @count > 0 }

pub fn Tally.new() -> Tally {
  claim result.count == 0

  Tally {}
}

// `events` is what happened in the step.
pub fn Tally.add_step(edit self, tree: Tree, number: Int, step: Step, events: [Event]) {
  spec added = step.outcomes.entry_list().filter(entry => was_ignored(tree, events, entry.key))

  // Each of the step's ignored outcomes is counted once, and the earliest of all is kept.
  claim @count == old @count + added.size
  claim if old @count == 0 and added.first() is some(entry) {
    @first == Ignored { step: number, action: entry.key, outcome: entry.value }
  } else {
    @first == old @first
  }

  for action, outcome in step.outcomes {
    if not was_ignored(tree, events, action) { continue }
    @count += 1
    if @first is none { @first = Ignored { step: number, action, outcome } }
  }
}
