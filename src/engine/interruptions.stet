// Finds a choice that switches or a block that's due, and ends what was running inside it.
part of engine

// Why a fielder can't just carry on.
type Interruption = switch(branch: Int) | due(block: Int)

// Of the choices that could switch and the blocks that are due, the outermost overrules the rest.
fn interruption(
  tree: Tree,
  world: World,
  held_back: Set<Int>,
  starts: Starts,
  leaf: Int,
) -> Interruption? {
  require 0 <= leaf < tree.nodes.size
  claim match result {
    some(:switch(branch)) => takes_over(tree, world, held_back, starts, branch, leaf)
    some(:due(block)) => has_to_end(tree, world, held_back, starts, block, leaf)
    none => is_undisturbed(tree, world, held_back, starts, leaf)
  }

  var found: Interruption? = none, child = leaf
  while tree.nodes[child].parent is some(block) {
    invariant 0 <= child <= leaf < tree.nodes[child].end
    invariant if found is some(:switch(branch)) {
      child < branch < leaf and outranks(tree, world, held_back, branch, leaf)
    }

    invariant if found is some(:due(due)) {
      child <= due and is_due(tree, world, starts, due, leaf)
    }

    invariant every at in child..(node_of(found) else leaf) {
      not outranks(tree, world, held_back, at, leaf) and not is_due(tree, world, starts, at, leaf)
    }

    match tree.nodes[block].line.role {
      :interruptible_choice => {
        ready = first_ready_branch(tree, world, held_back, block, child)
        if ready is some(branch) { found = :switch(branch) }
      }
      :only_while(condition) => if not holds(condition, world.true_facts) { found = :due(block) }
      :within(steps) => if world.step - starts[block] >= steps { found = :due(block) }
      else => {}
    }

    child = block
  }

  found
}

// Finds the first branch of a choice whose condition holds and that isn't held back, among those
// above the current one.
fn first_ready_branch(
  tree: Tree,
  world: World,
  held_back: Set<Int>,
  choice: Int,
  current: Int,
) -> Int? {
  require 0 <= current < tree.nodes.size and tree.nodes[current].parent == choice
  claim if result is some(branch) {
    choice < branch < current
      and tree.nodes[branch].parent == choice
      and is_ready(tree, world, branch)
      and not held_back.has(branch)
  }

  claim every branch in choice + 1..(result else current) {
    if tree.nodes[branch].parent == choice and is_ready(tree, world, branch) {
      held_back.has(branch)
    }
  }

  var branch = choice + 1
  while branch < current {
    node = tree.nodes[branch]
    if node.line.role is :when(condition)
        and holds(condition, world.true_facts)
        and not held_back.has(branch) {
      return branch
    }

    branch = node.end
  }

  none
}

// Plays out a step in which `branch` takes over. `first` ends what was running.
fn switch_to(tree: Tree, world: World, branch: Int, first: Event) -> Turn {
  var events: List<Event> = [first]
  events += interrupted_blocks(tree, first.node, branch)
  rest = follow(tree, world, Event { node: branch, change: :started })
  Turn { events: events + rest.events, running: rest.running }
}

// Lists the blocks around a leaf that are left when `branch` takes over, from the inside out.
fn interrupted_blocks(tree: Tree, leaf: Int, branch: Int) -> List<Event> {
  require 0 <= leaf < tree.nodes.size
  claim every event in result {
    event.change is :interrupted and 0 <= event.node < leaf and not is_leaf(tree, event.node)
  }

  claim every at in 1..result.size { result[at].node < result[at - 1].node }
  claim every block in 0..tree.nodes.size {
    result.has(Event { node: block, change: :interrupted })
      == (branch < block < leaf < tree.nodes[block].end)
  }

  var events = List<Event>(), at = leaf
  while tree.nodes[at].parent is some(block) and block > branch {
    invariant 0 <= at <= leaf < tree.nodes[at].end
    invariant every inner in 0..tree.nodes.size {
      events.has(Event { node: inner, change: :interrupted })
        == (branch < inner and at <= inner < leaf < tree.nodes[inner].end)
    }

    events.push(Event { node: block, change: :interrupted })
    at = block
  }

  events
}

// Plays out a step in which the block `due` has to end. `first` ends what was running inside it.
fn leave(tree: Tree, world: World, due: Int, first: Event) -> Turn {
  require 0 <= due < tree.nodes.size and due < first.node < tree.nodes[due].end
  proved require tree.nodes[due].line.role is :only_while(_) | :within(_)
  claim ends_outward(tree, due, result.events)
  claim every at in 1..result.events.size {
    keeps_sequence_order(tree, result.events[at - 1], result.events[at])
  }

  var events = List<Event>(), last = first
  while last.node != due {
    invariant due <= last.node < tree.nodes[due].end
    invariant (events.first() else last) == first
    invariant every event in events { due < event.node < tree.nodes[due].end }
    invariant every at in 1..events.size { passes_outward(tree, due, events[at - 1], events[at]) }
    invariant if events.last() is some(inner) { passes_outward(tree, due, inner, last) }
    decreases last.node

    events.push(last)
    last = end_parent(tree, due, last)
  }

  rest = follow(tree, world, last)
  Turn { events: events + rest.events, running: rest.running }
}

// Ends the block around `inner`, which is `due` or is inside it, and so can't try another child.
fn end_parent(tree: Tree, due: Int, inner: Event) -> Event {
  node = tree.nodes[inner.node]
  parent = node.parent else panic("a block that's due is around what was running")
  block = tree.nodes[parent]
  if inner.change is :succeeded | :failed
      and not moves_on(block, node, inner.change is :succeeded) {
    return Event { node: parent, change: inner.change }
  }

  if parent != due { return Event { node: parent, change: :interrupted } }
  Event { node: due, change: if block.line.role is :within(_) { :timed_out } else { :gave_up } }
}
