// The terms in which the engine states its claims and its loops' invariants. None of this is built
// into the program.
part of engine

// ---- Nodes ----

spec fn is_root(tree: Tree, at: Int) -> Bool {
  0 <= at < tree.nodes.size and tree.nodes[at].parent is none
}

spec fn is_leaf(tree: Tree, at: Int) -> Bool {
  0 <= at < tree.nodes.size and tree.nodes[at].is_leaf()
}

spec fn is_action(tree: Tree, at: Int) -> Bool {
  0 <= at < tree.nodes.size and tree.nodes[at].line.role is :action(_)
}

spec fn is_sequence(tree: Tree, at: Int) -> Bool {
  0 <= at < tree.nodes.size
    and tree.nodes[at].line.role is :in_order | :when(_) | :only_while(_) | :within(_)
}

spec fn is_choice(tree: Tree, at: Int) -> Bool {
  0 <= at < tree.nodes.size and tree.nodes[at].line.role is :choice | :interruptible_choice
}

spec fn is_within(tree: Tree, at: Int) -> Bool {
  0 <= at < tree.nodes.size and tree.nodes[at].line.role is :within(_)
}

spec fn is_inside(tree: Tree, at: Int, block: Int) -> Bool {
  0 <= block < tree.nodes.size and block < at < tree.nodes[block].end
}

// ---- Events ----

spec fn is_try(event: Event) -> Bool { event.change is :started | :passed_over }

spec fn is_failure(event: Event) -> Bool {
  event.change is :failed | :passed_over or is_giving_up(event)
}

spec fn is_giving_up(event: Event) -> Bool { event.change is :gave_up | :timed_out }

spec fn is_cut_short(event: Event) -> Bool {
  event.change is :canceled | :interrupted or is_giving_up(event)
}

spec fn is_of_child(tree: Tree, block: Int, event: Event) -> Bool {
  0 <= event.node < tree.nodes.size and tree.nodes[event.node].parent == block
}

spec fn ends_the_tree(tree: Tree, event: Event) -> Bool {
  is_root(tree, event.node) and (event.change is :succeeded or is_failure(event))
}

spec fn has_started(events: [Event], node: Int) -> Bool {
  events.has(Event { node, change: :started })
}

spec fn has_failed(events: [Event], node: Int) -> Bool {
  events.has(Event { node, change: :failed })
}

// ---- Conditions and outcomes ----

spec fn is_ready(tree: Tree, world: World, branch: Int) -> Bool {
  tree.nodes[branch].line.role is :when(condition)
    and conditions.is_true(condition, world.true_facts)
}

spec fn is_ruled_out(tree: Tree, world: World, at: Int) -> Bool {
  tree.nodes[at].line.role is :when(condition) | :only_while(condition)
    and not conditions.is_true(condition, world.true_facts)
}

// The timeline gives an outcome for this action, or this wait's condition holds.
spec fn is_finished(tree: Tree, world: World, leaf: Int) -> Bool {
  match tree.nodes[leaf].line.role {
    :action(action) => world.outcomes.has(action)
    :wait(condition) => conditions.is_true(condition, world.true_facts)
    else => false
  }
}

// How a leaf that's finished has to end.
spec fn given_ending(tree: Tree, world: World, leaf: Int) -> Change {
  if tree.nodes[leaf].line.role is :action(action) and world.outcomes.get(action) is some(:failed) {
    :failed
  } else {
    :succeeded
  }
}

// Only a `when` or an `only while` whose condition is false is passed over, and that one never
// starts. A wait never fails, and only succeeds if its condition holds.
spec fn obeys_condition(tree: Tree, world: World, event: Event) -> Bool {
  if not 0 <= event.node < tree.nodes.size { return false }
  is_wait = tree.nodes[event.node].line.role is :wait(_)
  match event.change {
    :started => not is_ruled_out(tree, world, event.node)
    :passed_over => is_ruled_out(tree, world, event.node)
    :succeeded => not is_wait or is_finished(tree, world, event.node)
    :failed => not is_wait
    :canceled | :interrupted | :gave_up | :timed_out => true
  }
}

// ---- Order ----

// Returns the child that's next in a sequence after an event, or the sequence's `end` if it has no
// more. That's none unless the event starts the sequence or is the success of one of its children.
spec fn next_child(tree: Tree, sequence: Int, event: Event) -> Int? {
  if not 0 <= event.node < tree.nodes.size { return none }
  if event.node == sequence and event.change is :started { return sequence + 1 }
  node = tree.nodes[event.node]
  if node.parent == sequence and event.change is :succeeded { node.end } else { none }
}

// A sequence's child is only tried in its turn. The sequence only succeeds after its last child,
// and only fails straight after one of them.
spec fn keeps_sequence_order(tree: Tree, previous: Event?, event: Event) -> Bool {
  if not 0 <= event.node < tree.nodes.size { return false }
  node = tree.nodes[event.node]
  if is_try(event) and node.parent is some(sequence) and is_sequence(tree, sequence) {
    return previous is some(cause) and next_child(tree, sequence, cause) == event.node
  }

  if event.change is :failed and is_sequence(tree, event.node) {
    return previous is some(cause) and is_of_child(tree, event.node, cause) and is_failure(cause)
  }

  if event.change is :succeeded and is_sequence(tree, event.node) {
    previous is some(cause) and next_child(tree, event.node, cause) == node.end
  }
}

// Returns the branch that's next in a choice after an event, or the choice's `end` if it has no
// more. That's none unless the event starts the choice or is the failure of one of its branches.
spec fn next_branch(tree: Tree, choice: Int, event: Event) -> Int? {
  if event.node == choice and event.change is :started { return choice + 1 }
  if is_of_child(tree, choice, event) and is_failure(event) { return tree.nodes[event.node].end }
  none
}

// A choice's branch is only tried in its turn. The choice only fails after its last branch, and
// only succeeds straight after one of them.
spec fn keeps_choice_order(tree: Tree, previous: Event?, event: Event) -> Bool {
  if not 0 <= event.node < tree.nodes.size { return false }
  node = tree.nodes[event.node]
  if is_try(event) and node.parent is some(choice) and is_choice(tree, choice) {
    return previous is some(cause) and next_branch(tree, choice, cause) == event.node
  }

  if event.change is :failed and is_choice(tree, event.node) {
    return previous is some(cause) and next_branch(tree, event.node, cause) == node.end
  }

  if event.change is :succeeded and is_choice(tree, event.node) {
    previous is some(cause) and is_of_child(tree, event.node, cause) and cause.change is :succeeded
  }
}

// ---- Switching and holding back ----

// `branch` is above the one that `at` is in, in an interruptible choice.
spec fn is_above(tree: Tree, branch: Int, at: Int) -> Bool {
  0 <= branch < tree.nodes.size
    and tree.nodes[branch].parent is some(choice)
    and tree.nodes[choice].line.role is :interruptible_choice
    and tree.nodes[branch].end <= at < tree.nodes[choice].end
}

spec fn outranks(tree: Tree, world: World, held_back: Set<Int>, branch: Int, leaf: Int) -> Bool {
  is_above(tree, branch, leaf) and is_ready(tree, world, branch) and not held_back.has(branch)
}

spec fn is_outranked(tree: Tree, world: World, held_back: Set<Int>, leaf: Int) -> Bool {
  any branch in 0..leaf { outranks(tree, world, held_back, branch, leaf) }
}

// The branch is above the active path, it has failed, and its condition hasn't been false since.
spec fn is_held_back_after(
  tree: Tree,
  world: World,
  held_before: Set<Int>,
  turn: Turn,
  branch: Int,
) -> Bool {
  turn.running is some(leaf)
    and is_above(tree, branch, leaf)
    and is_ready(tree, world, branch)
    and (held_before.has(branch) or has_failed(turn.events, branch))
}

// ---- Giving up ----

// The block is around the leaf, and its condition is false or its time is up. A `within` with no
// start counts as due, so that forgetting a start can't satisfy a claim.
spec fn is_due(tree: Tree, world: World, starts: Starts, block: Int, leaf: Int) -> Bool {
  if not is_inside(tree, leaf, block) { return false }
  match tree.nodes[block].line.role {
    :only_while(condition) => not conditions.is_true(condition, world.true_facts)
    :within(steps) => if starts.get(block) is some(start) { world.step >= start + steps }
    else => false
  }
}

// Each `within` that starts in this step has this step's number, and nothing else has changed.
spec fn has_latest_starts(
  after: Starts,
  tree: Tree,
  before: Starts,
  step: Int,
  events: [Event],
) -> Bool {
  every block: Int {
    if is_within(tree, block) and has_started(events, block) {
      after.get(block) is some(start) and start == step
    } else {
      after.get(block) == before.get(block)
    }
  }
}

// The block `due` ends. After the first event, nothing happens in it but endings that pass outward.
// Outside it, nothing is cut short, and only what comes after it is tried.
spec fn ends_outward(tree: Tree, due: Int, events: [Event]) -> Bool {
  (any event in events { event.node == due }) and every at in 1..events.size {
    if due <= events[at].node < tree.nodes[due].end {
      passes_outward(tree, due, events[at - 1], events[at])
    } else {
      not is_cut_short(events[at]) and (not is_try(events[at]) or events[at].node > due)
    }
  }
}

// A block ends as its child did, unless that was cut short or it would go on to another. Then it
// gives up if it's the block `due`, and is interrupted if not.
spec fn passes_outward(tree: Tree, due: Int, inner: Event, outer: Event) -> Bool {
  if not is_of_child(tree, outer.node, inner) { return false }
  would_go_on = tree.nodes[inner.node].end < tree.nodes[outer.node].end
    and if is_choice(tree, outer.node) {
      inner.change is :failed
    } else {
      inner.change is :succeeded
    }

  if inner.change is :succeeded | :failed and not would_go_on {
    return outer.change == inner.change
  }

  if outer.node != due { return outer.change is :interrupted }
  if is_within(tree, due) { outer.change is :timed_out } else { outer.change is :gave_up }
}

// ---- Which switch, or which block that's due, overrules the rest ----

// No node before `node` is a branch that outranks the leaf, or a block that's due. Of all such
// nodes, the first in the tree is the outermost and the highest, so it overrules the rest.
spec fn is_clear_before(
  tree: Tree,
  world: World,
  held_back: Set<Int>,
  starts: Starts,
  node: Int,
  leaf: Int,
) -> Bool {
  every earlier in 0..node {
    not outranks(tree, world, held_back, earlier, leaf)
      and not is_due(tree, world, starts, earlier, leaf)
  }
}

spec fn takes_over(
  tree: Tree,
  world: World,
  held_back: Set<Int>,
  starts: Starts,
  branch: Int,
  leaf: Int,
) -> Bool {
  outranks(tree, world, held_back, branch, leaf)
    and is_clear_before(tree, world, held_back, starts, branch, leaf)
}

spec fn has_to_end(
  tree: Tree,
  world: World,
  held_back: Set<Int>,
  starts: Starts,
  block: Int,
  leaf: Int,
) -> Bool {
  is_due(tree, world, starts, block, leaf)
    and is_clear_before(tree, world, held_back, starts, block, leaf)
}

spec fn is_undisturbed(
  tree: Tree,
  world: World,
  held_back: Set<Int>,
  starts: Starts,
  leaf: Int,
) -> Bool {
  is_clear_before(tree, world, held_back, starts, leaf, leaf)
}

spec fn node_of(found: Interruption?) -> Int? {
  if found is some(:switch(node) | :due(node)) { node } else { none }
}

// ---- Ending exactly once ----

// The action or wait that an event starts, if any.
spec fn leaf_started_by(tree: Tree, event: Event) -> Int? {
  if event.change is :started and is_leaf(tree, event.node) { event.node } else { none }
}

// If an action or a wait is going on, the next event has to end it. If not, it can't end one.
spec fn may_come_next(tree: Tree, going_on: Int?, event: Event) -> Bool {
  if going_on is some(leaf) {
    event.node == leaf and event.change is :succeeded | :failed | :canceled
  } else {
    event.change is :started or not is_leaf(tree, event.node)
  }
}

// Every start of an action or a wait has one ending, apart from the one that's left running.
spec fn is_paired(tree: Tree, running_before: Int?, turn: Turn) -> Bool {
  last = turn.events.last() else return turn.running == running_before
  may_come_next(tree, running_before, turn.events[0])
    and (every at in 1..turn.events.size {
      may_come_next(tree, leaf_started_by(tree, turn.events[at - 1]), turn.events[at])
    })
    and turn.running == leaf_started_by(tree, last)
}

// ---- What `follow` keeps true ----

// This holds of any two events in a row.
spec fn leads_to(tree: Tree, world: World, event: Event, next: Event) -> Bool {
  not is_cut_short(next)
    and may_come_next(tree, leaf_started_by(tree, event), next)
    and keeps_sequence_order(tree, event, next)
    and keeps_choice_order(tree, event, next)
    and obeys_condition(tree, world, next)
    and (next.change is :started or not is_action(tree, next.node))
    and not (is_try(next) and is_root(tree, next.node))
}

// Each branch whose condition holds, and that the fielder has got below since `from`, has failed.
spec fn passes_only_failures(
  tree: Tree,
  world: World,
  events: [Event],
  from: Int,
  to: Int,
) -> Bool {
  every branch in 0..to {
    if is_above(tree, branch, to) and is_ready(tree, world, branch) {
      is_above(tree, branch, from) or has_failed(events, branch)
    }
  }
}

// Each block around `to` was still running after `first`, or has started since.
spec fn enters_by_starting(tree: Tree, events: [Event], first: Event, to: Int) -> Bool {
  every block in 0..to {
    if is_inside(tree, to, block) {
      is_inside(tree, first.node, block) or has_started(events, block)
    }
  }
}

// How far down the tree the fielder has got after an event. Within `follow`, it never moves up.
spec fn frontier(tree: Tree, event: Event) -> Int {
  if event.change is :started or not 0 <= event.node < tree.nodes.size {
    event.node
  } else {
    tree.nodes[event.node].end
  }
}
