// How a fielder goes on when nothing interrupts it: each start or ending leads to the next.
part of engine

// Returns how an action or a wait that began in an earlier step ends in this one, if it does.
fn natural_end(tree: Tree, world: World, leaf: Int) -> Change? {
  match tree.nodes[leaf].line.role {
    :action(action) => if (try world.outcomes.get(action)) is :succeeded {
      :succeeded
    } else {
      :failed
    }
    :wait(condition) => if holds(condition, world.true_facts) { :succeeded } else { none }
    else => panic("only an action or a wait can be running")
  }
}

// Plays out all that follows from an event, until something has to wait or the whole tree ends.
fn follow(tree: Tree, world: World, first: Event) -> Turn {
  require 0 <= first.node < tree.nodes.size
  proved require first.change is not :canceled | :interrupted
  proved require if first.change is :passed_over { is_ruled_out(tree, world, first.node) }
  proved require if is_giving_up(first) {
    tree.nodes[first.node].line.role is :only_while(_) | :within(_)
  }

  claim result.events.size > 0 and result.events[0] == first
  claim every at in 1..result.events.size {
    leads_to(tree, world, result.events[at - 1], result.events[at])
  }

  claim result.running == leaf_started_by(tree, result.events[result.events.size - 1])
  claim every event in result.events { frontier(tree, event) >= frontier(tree, first) }
  claim if result.running is some(leaf) {
    is_action(tree, leaf) or not is_finished(tree, world, leaf)
  } else {
    ends_the_tree(tree, result.events[result.events.size - 1])
  }

  claim if result.running is some(leaf) {
    passes_only_failures(tree, world, result.events, first.node, leaf)
  }

  claim if result.running is some(leaf) { enters_by_starting(tree, result.events, first, leaf) }

  var events: List<Event> = [first], last = first
  while consequence(tree, world, last) is some(next) {
    invariant events.size > 0 and events[0] == first and events.last() == last
    invariant 0 <= last.node < tree.nodes.size
    invariant last.change is not :canceled | :interrupted
    decreases (
      tree.nodes.size - frontier(tree, last),
      if last.change is :started { 0 } else { last.node + 1 },
    )

    events.push(next)
    last = next
  }

  Turn { events, running: if last.change is :started { last.node } else { none } }
}

fn consequence(tree: Tree, world: World, event: Event) -> Event? {
  if event.change is :started { return after_start(tree, world, event.node) }
  after_end(tree, world, event.node, has_succeeded: event.change is :succeeded)
}

fn after_start(tree: Tree, world: World, at: Int) -> Event? {
  node = tree.nodes[at]
  if node.end > at + 1 { return attempt(tree, world, at + 1) }
  match node.line.role {
    :action(_) => none
    :wait(condition) if not holds(condition, world.true_facts) => none
    else => Event { node: at, change: :succeeded }  // a wait that's over already, or an empty block
  }
}

// A choice moves on to its next child after a failure, and any other block after a success.
fn moves_on(block: Node, child: Node, has_succeeded: Bool) -> Bool {
  is_choice = block.line.role is :choice | :interruptible_choice
  is_choice != has_succeeded and child.end < block.end
}

// A block that doesn't move on ends as its child did.
fn after_end(tree: Tree, world: World, at: Int, has_succeeded: Bool) -> Event? {
  node = tree.nodes[at]
  parent = try node.parent
  if moves_on(tree.nodes[parent], node, has_succeeded) { return attempt(tree, world, node.end) }
  Event { node: parent, change: if has_succeeded { :succeeded } else { :failed } }
}

fn attempt(tree: Tree, world: World, at: Int) -> Event {
  is_barred = tree.nodes[at].line.role is :when(condition) | :only_while(condition)
    and not holds(condition, world.true_facts)
  Event { node: at, change: if is_barred { :passed_over } else { :started } }
}
