// Decides what happens in one step. Its claims are the rules of a step, grouped by subject.
part of engine

// If nothing is running, the tree starts from its top. A branch that's held back doesn't interrupt.
pub fn advance(
  tree: Tree,
  running: Int?,
  held_back: Set<Int>,
  starts: Starts,
  world: World,
) -> Turn {
  require if running is some(leaf) { 0 <= leaf < tree.nodes.size and tree.nodes[leaf].is_leaf() }

  // ---- Starting and stopping ----

  // An idle tree starts from its top.
  claim if running is none and not is_ruled_out(tree, world, 0) {
    result.events.first() == Event { node: 0, change: :started }
  }

  // The tree starts at no other time, so one that ends waits for the next step.
  claim every at, event in result.events {
    if is_try(event) and is_root(tree, event.node) { at == 0 and running is none }
  }

  // A step only stops to wait, or at the end of the tree. It always does stop.
  claim if result.running is none {
    result.events.last() is some(last) and ends_the_tree(tree, last)
  }

  claim if result.running is some(leaf) and tree.nodes[leaf].line.role is :wait(_) {
    not is_finished(tree, world, leaf)
  }

  claim terminates

  // ---- Conditions and outcomes ----

  // A `when` or an `only while` only starts, and a wait only succeeds, if its condition holds.
  claim every event in result.events { obeys_condition(tree, world, event) }

  // A running action ends with the outcome that it's given, and no other action ends by itself.
  claim if running is some(leaf) and is_finished(tree, world, leaf) {
    result.events.first() == Event { node: leaf, change: given_ending(tree, world, leaf) }
  }

  claim every at, event in result.events {
    if is_action(tree, event.node) and event.change is :succeeded | :failed {
      at == 0 and running == event.node and is_finished(tree, world, event.node)
    }
  }

  // ---- Order: a sequence resumes at its unfinished child ----

  // Unless it's outranked or in a block that's due, a fielder carries on where it was.
  claim if running is some(leaf) and is_undisturbed(tree, world, held_back, starts, leaf) {
    result.events.is_empty() == not is_finished(tree, world, leaf)
  }

  // Unless it's outranked, it never goes back.
  claim if running is some(leaf) and not is_outranked(tree, world, held_back, leaf) {
    every event in result.events {
      if event.change is :started { event.node > leaf }
    }
  }

  // A sequence runs its children in order, and neither repeats nor skips one.
  claim every at, event in result.events {
    keeps_sequence_order(tree, result.events.get(at - 1), event)
  }

  // A choice tries its branches in order, apart from the one start with which a branch takes over.
  claim every at, event in result.events {
    keeps_choice_order(tree, result.events.get(at - 1), event)
      or (running is some(leaf)
        and takes_over(tree, world, held_back, starts, event.node, leaf)
        and result.events.find_where(one => one.change is :started) == at)
  }

  // ---- Switching: a higher branch takes over as soon as its condition holds ----

  // The highest branch that outranks the running one is the first thing to start in this step,
  // unless it's inside a block that's due.
  claim if running is some(leaf) {
    every branch in 0..leaf {
      if takes_over(tree, world, held_back, starts, branch, leaf) {
        result.events.first_where(event => event.change is :started)
          == Event { node: branch, change: :started }
      }
    }
  }

  // The blocks that a switch interrupts are just those between the choice and what was running.
  claim if running is some(leaf) {
    every branch in 0..leaf {
      if takes_over(tree, world, held_back, starts, branch, leaf) {
        every block in 0..tree.nodes.size {
          result.events.has(Event { node: block, change: :interrupted })
            == (branch < block < leaf < tree.nodes[block].end)
        }
      }
    }
  }

  // A step only stops below a branch whose condition holds if that's held back, or has just failed.
  claim if result.running is some(leaf) {
    every branch in 0..leaf {
      if outranks(tree, world, held_back, branch, leaf) { has_failed(result.events, branch) }
    }
  }

  // ---- Giving up: a block that's due ends, and no other gives up ----

  // Unless a choice around it switches, the outermost block that's due ends, from the inside out,
  // and cuts nothing else short.
  claim if running is some(leaf) {
    every block in 0..leaf {
      if has_to_end(tree, world, held_back, starts, block, leaf) {
        ends_outward(tree, block, result.events)
      }
    }
  }

  // No other block gives up.
  claim every event in result.events {
    if is_giving_up(event) {
      running is some(leaf) and has_to_end(tree, world, held_back, starts, event.node, leaf)
    }
  }

  // No step stops in a block that's due, unless it's a `within` that has just started afresh.
  claim if result.running is some(leaf) {
    every block in 0..leaf {
      if is_due(tree, world, starts, block, leaf) {
        is_within(tree, block) and has_started(result.events, block)
      }
    }
  }

  // ---- Ending exactly once, whether by a switch, by giving up or by finishing ----

  // Nothing but a switch or a block that's due cancels or interrupts anything.
  claim every event in result.events {
    if event.change is :canceled | :interrupted {
      running is some(leaf) and not is_undisturbed(tree, world, held_back, starts, leaf)
    }
  }

  // For either, or both, what was running is canceled if it's unfinished, once, before all else.
  claim if running is some(leaf)
      and not is_undisturbed(tree, world, held_back, starts, leaf)
      and not is_finished(tree, world, leaf) {
    result.events.first() == Event { node: leaf, change: :canceled }
  }

  claim every at, event in result.events {
    if event.change is :canceled { at == 0 and not is_finished(tree, world, event.node) }
  }

  // A block is interrupted once, from the inside out, straight after what was running has ended.
  // Only in a block that's due may others end by themselves first.
  claim every at, event in result.events {
    if event.change is :interrupted {
      result.events.get(at - 1) is some(inner)
        and event.node < inner.node
        and (at == 1
          or inner.change is :interrupted
          or (running is some(leaf) and any block in 0..event.node {
            has_to_end(tree, world, held_back, starts, block, leaf)
          }))
    }
  }

  // Whatever the reason, no action ends twice or is dropped without ending.
  claim is_paired(tree, running, result)

  leaf = running else return follow(tree, world, attempt(tree, world, 0))
  ending = natural_end(tree, world, leaf)
  if interruption(tree, world, held_back, starts, leaf) is some(cause) {
    // What has just ended by itself has nothing left to cancel.
    first = Event { node: leaf, change: ending else :canceled }
    return match cause {
      :switch(branch) => switch_to(tree, world, branch, first)
      :due(block) => leave(tree, world, block, first)
    }
  }

  change = ending else return Turn { events: [], running }
  follow(tree, world, Event { node: leaf, change })
}
