// Takes a fielder through a timeline, one step at a time. engine/advance.stet decides each step.
//
// A fielder does one thing at a time, so its progress is which action or wait is running. The
// blocks around that node are the active path, and each of them is at the child on that path. It
// also remembers which branches above that path are held back, as they've failed, and when each
// `within` last started.
part engine/advance, engine/interruptions, engine/following, engine/rules

import ./conditions { holds }
import ./timeline { Outcome }
import ./tree { Node, Tree }

// A fielder partway through a timeline.
pub type Fielder {
  pub readonly world: World = World {},
  pub readonly running: Int? = none,
  pub readonly held_back: Set<Int> = Set(),
  pub readonly starts: Starts = Map(),
}

pub fn Fielder.new() -> Fielder {
  claim result.running is none
    and result.world.true_facts.is_empty()
    and result.held_back.is_empty()

  claim result.world.step == 0 and result.starts.is_empty()

  Fielder {}
}

// Returns what happened.
pub fn Fielder.take_step(edit self, tree: Tree, step: timeline.Step) -> List<Event> {
  // Facts last until they're changed, but an outcome is only for its own step.
  claim every fact: Text {
    @world.true_facts.has(fact) == (step.facts.get(fact) else (old @world).true_facts.has(fact))
  }

  claim @world.outcomes == step.outcomes

  // It goes on from where the last step left it, so all that `advance` claims is true of the step.
  claim advance(tree, old @running, old @held_back, old @starts, @world)
    == Turn { events: result, running: @running }

  // A branch above the active path is held back from when it fails until its condition is false.
  claim every branch: Int {
    @held_back.has(branch) == is_held_back_after(
      tree,
      @world,
      old @held_back,
      Turn { events: result, running: @running },
      branch,
    )
  }

  // A fielder is never trapped. Wherever a step leaves it, the same facts won't interrupt it.
  claim if @running is some(leaf) { not is_outranked(tree, @world, @held_back, leaf) }

  // Each `within` counts the steps from its own latest start.
  claim @world.step == (old @world).step + 1
  claim has_latest_starts(@starts, tree, old @starts, @world.step, result)

  // No step ends in an `only while` whose condition is false, or a `within` whose time is up.
  claim if @running is some(leaf) {
    every block in 0..leaf { not is_due(tree, @world, @starts, block, leaf) }
  }

  for fact, is_true in step.facts {
    if is_true { @world.true_facts.add(fact) } else { _ = @world.true_facts.swap_remove(fact) }
  }

  @world.outcomes = step.outcomes
  @world.step += 1
  turn = advance(tree, @running, @held_back, @starts, @world)
  update_held_back(edit @held_back, tree, @world, turn)
  note_starts(edit @starts, tree, @world.step, turn.events)
  @running = turn.running
  turn.events
}

// A step's number, the facts that are true in it, and the actions that the timeline finishes in it.
pub data World {
  step: Int = 0,
  true_facts: Set<Text> = Set(),
  outcomes: Map<Text, Outcome> = Map(),
}

// Maps the node of each `within` that has started to the step in which it last did.
pub type Starts = Map<Int, Int>

pub type Change =
  | started
  | succeeded
  | failed
  | passed_over  // A `when` or an `only while` was tried, and its condition didn't hold.
  | canceled     // An action or a wait was stopped, for a higher branch or as a block gave up.
  | interrupted  // A block was left, for either of those reasons.
  | gave_up      // An `only while` was unfinished when its condition stopped holding.
  | timed_out    // A `within` was unfinished when its time was up.

pub data Event { node: Int, change: Change }

// What happened in a step, in order, and which action or wait is running after it.
pub data Turn { events: List<Event>, running: Int? }

// Only branches above the active path are remembered, since the fielder can't get below any other
// without trying it again. So a step takes no time for choices that have ended.
fn update_held_back(edit held_back: Set<Int>, tree: Tree, world: World, turn: Turn) {
  claim every branch: Int {
    held_back.has(branch) == is_held_back_after(tree, world, old held_back, turn, branch)
  }

  leaf = turn.running else return held_back.clear()
  for at, event in turn.events {
    invariant every branch: Int {
      held_back.has(branch)
        == ((old held_back).has(branch) or has_failed(turn.events[..at], branch))
    }

    if event.change is :failed { held_back.add(event.node) }
  }

  held_back.retain(branch => could_interrupt(tree, world, branch, leaf))
}

// Whether a branch would interrupt a running leaf if it weren't held back.
fn could_interrupt(tree: Tree, world: World, branch: Int, leaf: Int) -> Bool {
  node = tree.nodes[branch]
  :when(condition) = node.line.role else return false
  choice = tree.nodes[node.parent else return false]
  choice.line.role is :interruptible_choice
    and node.end <= leaf < choice.end
    and holds(condition, world.true_facts)
}

fn note_starts(edit starts: Starts, tree: Tree, step: Int, events: [Event]) {
  claim has_latest_starts(starts, tree, old starts, step, events)

  for event in events {
    if event.change is :started and tree.nodes[event.node].line.role is :within(_) {
      starts[event.node] = step
    }
  }
}
