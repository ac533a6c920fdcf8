// Decides what a fielder does in one step.
//
// A fielder does one thing at a time, so its progress is which action or wait is running. The
// blocks around that node are the active path, and each of them is at the child on that path. It
// also remembers which branches above that path are held back, as they've failed, and when each
// `within` last started.
part rules

import ./conditions { holds }
import ./timeline { Outcome }
import ./tree { Node, Tree }

// A step's number, the facts that are true in it, and the actions that the timeline finishes in it.
pub data World {
  step: Int = 0,
  true_facts: Set<Text> = Set(),
  outcomes: Map<Text, Outcome> = Map(),
}

// Maps the node of each `within` that has started to the step in which it last did.
pub type Starts = Map<Int, Int>

pub type Change =
  | started
  | succeeded
  | failed
  | passed_over  // A `when` or an `only while` was tried, and its condition didn't hold.
  | canceled     // An action or a wait was stopped, for a higher branch or as a block gave up.
  | interrupted  // A block was left, for either of those reasons.
  | gave_up      // An `only while` was unfinished when its condition stopped holding.
  | timed_out    // A `within` was unfinished when its time was up.

pub data Event { node: Int, change: Change }

// What happened in a step, in order, and which action or wait is running after it.
pub data Turn { events: List<Event>, running: Int? }

// If nothing is running, the tree starts from its top. A branch that's held back doesn't interrupt.
pub fn advance(
  tree: Tree,
  running: Int?,
  held_back: Set<Int>,
  starts: Starts,
  world: World,
) -> Turn {
  require if running is some(leaf) { 0 <= leaf < tree.nodes.size and tree.nodes[leaf].is_leaf() }

  // An idle tree starts from its top, and a step only stops to wait, or at the end of the tree.
  claim if running is none and not is_ruled_out(tree, world, 0) {
    result.events.first() == Event { node: 0, change: :started }
  }

  claim if result.running is none {
    result.events.last() is some(last) and ends_the_tree(tree, last)
  }

  claim if result.running is some(leaf) and tree.nodes[leaf].line.role is :wait(_) {
    not is_finished(tree, world, leaf)
  }

  // The tree starts at no other time, so one that ends waits for the next step.
  claim every at, event in result.events {
    if is_try(event) and is_root(tree, event.node) { at == 0 and running is none }
  }

  // A `when` or an `only while` only starts, and a wait only succeeds, if its condition holds.
  claim every event in result.events { obeys_condition(tree, world, event) }

  // A running action ends with the outcome that it's given, and no other action ends by itself.
  claim if running is some(leaf) and is_finished(tree, world, leaf) {
    result.events.first() == Event { node: leaf, change: given_ending(tree, world, leaf) }
  }

  claim every at, event in result.events {
    if is_action(tree, event.node) and event.change is :succeeded | :failed {
      at == 0 and running == event.node and is_finished(tree, world, event.node)
    }
  }

  // The highest branch that outranks the running one is the first thing to start in this step,
  // unless it's inside a block that's due.
  claim if running is some(leaf) {
    every branch in 0..leaf {
      if takes_over(tree, world, held_back, starts, branch, leaf) {
        result.events.first_where(event => event.change is :started)
          == Event { node: branch, change: :started }
      }
    }
  }

  // Otherwise the outermost block that's due ends, from the inside out, and cuts nothing else
  // short.
  claim if running is some(leaf) {
    every block in 0..leaf {
      if has_to_end(tree, world, held_back, starts, block, leaf) {
        ends_outward(tree, block, result.events)
      }
    }
  }

  // No other block gives up.
  claim every event in result.events {
    if is_giving_up(event) {
      running is some(leaf) and has_to_end(tree, world, held_back, starts, event.node, leaf)
    }
  }

  // No step stops in a block that's due, unless it's a `within` that has just started afresh.
  claim if result.running is some(leaf) {
    every block in 0..leaf {
      if is_due(tree, world, starts, block, leaf) {
        is_within(tree, block) and has_started(result.events, block)
      }
    }
  }

  // Nothing but a switch or a block that's due cancels or interrupts anything.
  claim every event in result.events {
    if event.change is :canceled | :interrupted {
      running is some(leaf) and not is_undisturbed(tree, world, held_back, starts, leaf)
    }
  }

  // For either, or both, what was running is canceled if it's unfinished, once, before all else.
  claim if running is some(leaf)
      and not is_undisturbed(tree, world, held_back, starts, leaf)
      and not is_finished(tree, world, leaf) {
    result.events.first() == Event { node: leaf, change: :canceled }
  }

  claim every at, event in result.events {
    if event.change is :canceled { at == 0 and not is_finished(tree, world, event.node) }
  }

  // The blocks that a switch interrupts are just those between the choice and what was running.
  claim if running is some(leaf) {
    every branch in 0..leaf {
      if takes_over(tree, world, held_back, starts, branch, leaf) {
        every block in 0..tree.nodes.size {
          result.events.has(Event { node: block, change: :interrupted })
            == (branch < block < leaf < tree.nodes[block].end)
        }
      }
    }
  }

  // Each is interrupted once, from the inside out, straight after what was running has ended. Only
  // in a block that's due may others end by themselves first.
  claim every at, event in result.events {
    if event.change is :interrupted {
      result.events.get(at - 1) is some(inner)
        and event.node < inner.node
        and (at == 1
          or inner.change is :interrupted
          or (running is some(leaf) and any block in 0..event.node {
            has_to_end(tree, world, held_back, starts, block, leaf)
          }))
    }
  }

  // Whatever the reason, no action ends twice or is dropped without ending.
  claim is_paired(tree, running, result)

  // Unless it's outranked or in a block that's due, a fielder carries on where it was.
  claim if running is some(leaf) and is_undisturbed(tree, world, held_back, starts, leaf) {
    result.events.is_empty() == not is_finished(tree, world, leaf)
  }

  // Unless it's outranked, it never goes back.
  claim if running is some(leaf) and not is_outranked(tree, world, held_back, leaf) {
    every event in result.events {
      if event.change is :started { event.node > leaf }
    }
  }

  claim every at, event in result.events {
    keeps_sequence_order(tree, result.events.get(at - 1), event)
  }

  // A choice tries its branches in order, apart from the one start with which a branch takes over.
  claim every at, event in result.events {
    keeps_choice_order(tree, result.events.get(at - 1), event)
      or (running is some(leaf)
        and takes_over(tree, world, held_back, starts, event.node, leaf)
        and result.events.find_where(one => one.change is :started) == at)
  }

  // A step only stops below a branch whose condition holds if that's held back, or has just failed.
  claim if result.running is some(leaf) {
    every branch in 0..leaf {
      if outranks(tree, world, held_back, branch, leaf) { has_failed(result.events, branch) }
    }
  }

  claim terminates

  leaf = running else return follow(tree, world, attempt(tree, world, 0))
  ending = natural_end(tree, world, leaf)
  if interruption(tree, world, held_back, starts, leaf) is some(cause) {
    // What has just ended by itself has nothing left to cancel.
    first = Event { node: leaf, change: ending else :canceled }
    return match cause {
      :switch(branch) => switch_to(tree, world, branch, first)
      :due(block) => leave(tree, world, block, first)
    }
  }

  change = ending else return Turn { events: [], running }
  follow(tree, world, Event { node: leaf, change })
}

// Why a fielder can't just carry on.
type Interruption = switch(branch: Int) | due(block: Int)

// Of the choices that could switch and the blocks that are due, the outermost overrules the rest.
fn interruption(
  tree: Tree,
  world: World,
  held_back: Set<Int>,
  starts: Starts,
  leaf: Int,
) -> Interruption? {
  require 0 <= leaf < tree.nodes.size
  claim match result {
    some(:switch(branch)) => takes_over(tree, world, held_back, starts, branch, leaf)
    some(:due(block)) => has_to_end(tree, world, held_back, starts, block, leaf)
    none => is_undisturbed(tree, world, held_back, starts, leaf)
  }

  var found: Interruption? = none, child = leaf
  while tree.nodes[child].parent is some(block) {
    invariant 0 <= child <= leaf < tree.nodes[child].end
    invariant if found is some(:switch(branch)) {
      child < branch < leaf and outranks(tree, world, held_back, branch, leaf)
    }

    invariant if found is some(:due(due)) {
      child <= due and is_due(tree, world, starts, due, leaf)
    }

    invariant every at in child..(node_of(found) else leaf) {
      not outranks(tree, world, held_back, at, leaf) and not is_due(tree, world, starts, at, leaf)
    }

    match tree.nodes[block].line.role {
      :interruptible_choice => {
        ready = first_ready_branch(tree, world, held_back, block, child)
        if ready is some(branch) { found = :switch(branch) }
      }
      :only_while(condition) => if not holds(condition, world.true_facts) { found = :due(block) }
      :within(steps) => if world.step - starts[block] >= steps { found = :due(block) }
      else => {}
    }

    child = block
  }

  found
}

// Finds the first branch of a choice whose condition holds and that isn't held back, among those
// above the current one.
fn first_ready_branch(
  tree: Tree,
  world: World,
  held_back: Set<Int>,
  choice: Int,
  current: Int,
) -> Int? {
  require 0 <= current < tree.nodes.size and tree.nodes[current].parent == choice
  claim if result is some(branch) {
    choice < branch < current
      and tree.nodes[branch].parent == choice
      and is_ready(tree, world, branch)
      and not held_back.has(branch)
  }

  claim every branch in choice + 1..(result else current) {
    if tree.nodes[branch].parent == choice and is_ready(tree, world, branch) {
      held_back.has(branch)
    }
  }

  var branch = choice + 1
  while branch < current {
    node = tree.nodes[branch]
    if node.line.role is :when(condition)
        and holds(condition, world.true_facts)
        and not held_back.has(branch) {
      return branch
    }

    branch = node.end
  }

  none
}

// Plays out a step in which `branch` takes over. `first` ends what was running.
fn switch_to(tree: Tree, world: World, branch: Int, first: Event) -> Turn {
  var events: List<Event> = [first]
  events += interrupted_blocks(tree, first.node, branch)
  rest = follow(tree, world, Event { node: branch, change: :started })
  Turn { events: events + rest.events, running: rest.running }
}

// Lists the blocks around a leaf that are left when `branch` takes over, from the inside out.
fn interrupted_blocks(tree: Tree, leaf: Int, branch: Int) -> List<Event> {
  require 0 <= leaf < tree.nodes.size
  claim every event in result {
    event.change is :interrupted and 0 <= event.node < leaf and not is_leaf(tree, event.node)
  }

  claim every at in 1..result.size { result[at].node < result[at - 1].node }
  claim every block in 0..tree.nodes.size {
    result.has(Event { node: block, change: :interrupted })
      == (branch < block < leaf < tree.nodes[block].end)
  }

  var events = List<Event>(), at = leaf
  while tree.nodes[at].parent is some(block) and block > branch {
    invariant 0 <= at <= leaf < tree.nodes[at].end
    invariant every inner in 0..tree.nodes.size {
      events.has(Event { node: inner, change: :interrupted })
        == (branch < inner and at <= inner < leaf < tree.nodes[inner].end)
    }

    events.push(Event { node: block, change: :interrupted })
    at = block
  }

  events
}

// Plays out a step in which the block `due` has to end. `first` ends what was running inside it.
fn leave(tree: Tree, world: World, due: Int, first: Event) -> Turn {
  require 0 <= due < tree.nodes.size and due < first.node < tree.nodes[due].end
  proved require tree.nodes[due].line.role is :only_while(_) | :within(_)
  claim ends_outward(tree, due, result.events)
  claim every at in 1..result.events.size {
    keeps_sequence_order(tree, result.events[at - 1], result.events[at])
  }

  var events = List<Event>(), last = first
  while last.node != due {
    invariant due <= last.node < tree.nodes[due].end
    invariant (events.first() else last) == first
    invariant every event in events { due < event.node < tree.nodes[due].end }
    invariant every at in 1..events.size { passes_outward(tree, due, events[at - 1], events[at]) }
    invariant if events.last() is some(inner) { passes_outward(tree, due, inner, last) }
    decreases last.node

    events.push(last)
    last = end_parent(tree, due, last)
  }

  rest = follow(tree, world, last)
  Turn { events: events + rest.events, running: rest.running }
}

// Ends the block around `inner`, which is `due` or is inside it, and so can't try another child.
fn end_parent(tree: Tree, due: Int, inner: Event) -> Event {
  node = tree.nodes[inner.node]
  parent = node.parent else panic("a block that's due is around what was running")
  block = tree.nodes[parent]
  if inner.change is :succeeded | :failed
      and not moves_on(block, node, inner.change is :succeeded) {
    return Event { node: parent, change: inner.change }
  }

  if parent != due { return Event { node: parent, change: :interrupted } }
  Event { node: due, change: if block.line.role is :within(_) { :timed_out } else { :gave_up } }
}

// Returns how an action or a wait that began in an earlier step ends in this one, if it does.
fn natural_end(tree: Tree, world: World, leaf: Int) -> Change? {
  match tree.nodes[leaf].line.role {
    :action(action) => if (try world.outcomes.get(action)) is :succeeded {
      :succeeded
    } else {
      :failed
    }
    :wait(condition) => if holds(condition, world.true_facts) { :succeeded } else { none }
    else => panic("only an action or a wait can be running")
  }
}

// Plays out all that follows from an event, until something has to wait or the whole tree ends.
fn follow(tree: Tree, world: World, first: Event) -> Turn {
  require 0 <= first.node < tree.nodes.size
  proved require first.change is not :canceled | :interrupted
  proved require if first.change is :passed_over { is_ruled_out(tree, world, first.node) }
  proved require if is_giving_up(first) {
    tree.nodes[first.node].line.role is :only_while(_) | :within(_)
  }

  claim result.events.size > 0 and result.events[0] == first
  claim every at in 1..result.events.size {
    leads_to(tree, world, result.events[at - 1], result.events[at])
  }

  claim result.running == leaf_started_by(tree, result.events[result.events.size - 1])
  claim every event in result.events { frontier(tree, event) >= frontier(tree, first) }
  claim if result.running is some(leaf) {
    is_action(tree, leaf) or not is_finished(tree, world, leaf)
  } else {
    ends_the_tree(tree, result.events[result.events.size - 1])
  }

  claim if result.running is some(leaf) {
    passes_only_failures(tree, world, result.events, first.node, leaf)
  }

  claim if result.running is some(leaf) { enters_by_starting(tree, result.events, first, leaf) }

  var events: List<Event> = [first], last = first
  while consequence(tree, world, last) is some(next) {
    invariant events.size > 0 and events[0] == first and events.last() == last
    invariant 0 <= last.node < tree.nodes.size
    invariant last.change is not :canceled | :interrupted
    decreases (
      tree.nodes.size - frontier(tree, last),
      if last.change is :started { 0 } else { last.node + 1 },
    )

    events.push(next)
    last = next
  }

  Turn { events, running: if last.change is :started { last.node } else { none } }
}

fn consequence(tree: Tree, world: World, event: Event) -> Event? {
  if event.change is :started { return after_start(tree, world, event.node) }
  after_end(tree, world, event.node, has_succeeded: event.change is :succeeded)
}

fn after_start(tree: Tree, world: World, at: Int) -> Event? {
  node = tree.nodes[at]
  if node.end > at + 1 { return attempt(tree, world, at + 1) }
  match node.line.role {
    :action(_) => none
    :wait(condition) if not holds(condition, world.true_facts) => none
    else => Event { node: at, change: :succeeded }  // a wait that's over already, or an empty block
  }
}

// A choice moves on to its next child after a failure, and any other block after a success.
fn moves_on(block: Node, child: Node, has_succeeded: Bool) -> Bool {
  is_choice = block.line.role is :choice | :interruptible_choice
  is_choice != has_succeeded and child.end < block.end
}

// A block that doesn't move on ends as its child did.
fn after_end(tree: Tree, world: World, at: Int, has_succeeded: Bool) -> Event? {
  node = tree.nodes[at]
  parent = try node.parent
  if moves_on(tree.nodes[parent], node, has_succeeded) { return attempt(tree, world, node.end) }
  Event { node: parent, change: if has_succeeded { :succeeded } else { :failed } }
}

fn attempt(tree: Tree, world: World, at: Int) -> Event {
  is_barred = tree.nodes[at].line.role is :when(condition) | :only_while(condition)
    and not holds(condition, world.true_facts)
  Event { node: at, change: if is_barred { :passed_over } else { :started } }
}

// Only branches above the active path are remembered, since the fielder can't get below any other
// without trying it again. So a step takes no time for choices that have ended.
fn update_held_back(edit held_back: Set<Int>, tree: Tree, world: World, turn: Turn) {
  claim every branch: Int {
    held_back.has(branch) == is_held_back_after(tree, world, old held_back, turn, branch)
  }

  leaf = turn.running else return held_back.clear()
  for at, event in turn.events {
    invariant every branch: Int {
      held_back.has(branch)
        == ((old held_back).has(branch) or has_failed(turn.events[..at], branch))
    }

    if event.change is :failed { held_back.add(event.node) }
  }

  held_back.retain(branch => could_interrupt(tree, world, branch, leaf))
}

// Whether a branch would interrupt a running leaf if it weren't held back.
fn could_interrupt(tree: Tree, world: World, branch: Int, leaf: Int) -> Bool {
  node = tree.nodes[branch]
  :when(condition) = node.line.role else return false
  choice = tree.nodes[node.parent else return false]
  choice.line.role is :interruptible_choice
    and node.end <= leaf < choice.end
    and holds(condition, world.true_facts)
}

fn note_starts(edit starts: Starts, tree: Tree, step: Int, events: [Event]) {
  claim has_latest_starts(starts, tree, old starts, step, events)

  for event in events {
    if event.change is :started and tree.nodes[event.node].line.role is :within(_) {
      starts[event.node] = step
    }
  }
}

// A fielder partway through a timeline.
pub type Fielder {
  pub readonly world: World = World {},
  pub readonly running: Int? = none,
  pub readonly held_back: Set<Int> = Set(),
  pub readonly starts: Starts = Map(),
}

pub fn Fielder.new() -> Fielder {
  claim result.running is none
    and result.world.true_facts.is_empty()
    and result.held_back.is_empty()

  claim result.world.step == 0 and result.starts.is_empty()

  Fielder {}
}

// Returns what happened.
pub fn Fielder.take_step(edit self, tree: Tree, step: timeline.Step) -> List<Event> {
  // Facts last until they're changed, but an outcome is only for its own step.
  claim every fact: Text {
    @world.true_facts.has(fact) == (step.facts.get(fact) else (old @world).true_facts.has(fact))
  }

  claim @world.outcomes == step.outcomes

  // It goes on from where the last step left it, so all that `advance` claims is true of the step.
  claim advance(tree, old @running, old @held_back, old @starts, @world)
    == Turn { events: result, running: @running }

  // A branch above the active path is held back from when it fails until its condition is false.
  claim every branch: Int {
    @held_back.has(branch) == is_held_back_after(
      tree,
      @world,
      old @held_back,
      Turn { events: result, running: @running },
      branch,
    )
  }

  // A fielder is never trapped. Wherever a step leaves it, the same facts won't interrupt it.
  claim if @running is some(leaf) { not is_outranked(tree, @world, @held_back, leaf) }

  // Each `within` counts the steps from its own latest start.
  claim @world.step == (old @world).step + 1
  claim has_latest_starts(@starts, tree, old @starts, @world.step, result)

  // No step ends in an `only while` whose condition is false, or a `within` whose time is up.
  claim if @running is some(leaf) {
    every block in 0..leaf { not is_due(tree, @world, @starts, block, leaf) }
  }

  for fact, is_true in step.facts {
    if is_true { @world.true_facts.add(fact) } else { _ = @world.true_facts.swap_remove(fact) }
  }

  @world.outcomes = step.outcomes
  @world.step += 1
  turn = advance(tree, @running, @held_back, @starts, @world)
  update_held_back(edit @held_back, tree, @world, turn)
  note_starts(edit @starts, tree, @world.step, turn.events)
  @running = turn.running
  turn.events
}
