// Remembers in which steps each node ran, over a whole timeline.
import ./engine { Change, Event }
import ./step_range { StepRange }

// One run of a node. It has no ending while it's still going on.
pub data Visit { first_step: Int, ending: Ending? = none }

pub data Ending { step: Int, change: Change }

// `visits` has a list for each node of the tree.
pub type History { pub readonly visits: List<List<Visit>>, pub readonly step_count: Int = 0 }

pub fn History.new(node_count: Size) -> History {
  claim result.step_count == 0 and result.visits.size == node_count
  claim every visits in result.visits { visits.is_empty() }
  claim every node in 0..node_count { result.is_unvisited(node) }

  History { visits: List.filled(node_count, List<Visit>()) }
}

// Adds the next step.
pub fn History.record(edit self, events: [Event]) {
  // A node stays unvisited for just as long as it's never started.
  claim @visits.size == (old @visits).size
  claim every node in 0..@visits.size {
    @is_unvisited(node)
      == ((old self).is_unvisited(node) and not events.has(Event { node, change: :started }))
  }

  // Each start and each ending is added under its own node with this step's number, and no more.
  claim @step_count == old @step_count + 1
  claim every node in 0..@visits.size {
    adds(@visits[node], (old @visits)[node], events, node, @step_count)
  }

  @step_count += 1
  for at, event in events {
    invariant every node in 0..@visits.size {
      adds(@visits[node], (old @visits)[node], events[..at], node, @step_count)
    }

    match event.change {
      :started => @visits[event.node].push(Visit { first_step: @step_count })
      :passed_over => {}
      :succeeded | :failed | :canceled | :interrupted | :gave_up | :timed_out => {
        spec before = @visits
        edit visit = @visits[event.node].last() else panic("a node ended without starting")
        if visit.ending is not none { panic("a node ended twice") }
        visit.ending = Ending { step: @step_count, change: event.change }
        proof ends_the_last(before[event.node], @visits[event.node], @step_count, event.change)
      }
    }
  }
}

spec fn adds(after: [Visit], before: [Visit], events: [Event], node: Int, step: Int) -> Bool {
  starts = events.filter(event => event.node == node and event.change is :started)
  ends = events.filter(event => event.node == node and event.change is not :started | :passed_over)
  first_steps(after) == first_steps(before) + starts.map(_ => step)
    and endings(after) == endings(before) + ends.map(event => (step, event.change))
}

spec fn first_steps(visits: [Visit]) -> [Int] { visits.map(visit => visit.first_step) }

spec fn endings(visits: [Visit]) -> [(Int, Change)] {
  visits.flat_map(visit => if visit.ending is some(end) { [(end.step, end.change)] } else { [] })
}

proof fn ends_the_last(before: [Visit], after: [Visit], step: Int, change: Change) {
  require after.size == before.size > 0 and after[..after.size - 1] == before[..after.size - 1]
  require before[after.size - 1].ending is none
  require after[after.size - 1].ending is some(end) and end.step == step and end.change == change
  claim endings(after) == endings(before) + [(step, change)]
}

pub fn History.is_unvisited(self, node: Int) -> Bool { @visits[node].is_empty() }

// Lists the node's visits that share a step with the range, each of them whole.
pub fn History.visits_in(self, node: Int, range: StepRange) -> List<Visit> {
  // A visit is listed just if it was going on in one of the range's steps.
  claim every visit in @visits[node] {
    result.has(visit) == any step: Int {
      range.first <= step <= range.last and covers(visit, step, @step_count)
    }
  }

  // None is altered, made up, repeated or moved.
  claim result == @visits[node].filter(visit => result.has(visit))

  @visits[node].filter(visit => visit.shares_a_step(range, @step_count))
}

fn Visit.shares_a_step(self, range: StepRange, step_count: Int) -> Bool {
  claim result == any step: Int {
    range.first <= step <= range.last and covers(self, step, step_count)
  }

  earliest = max(@first_step, range.first)
  last_step = @ending?.step else step_count
  prove covers(self, earliest, step_count) == (earliest <= last_step)
  earliest <= min(last_step, range.last)
}

spec fn covers(visit: Visit, step: Int, step_count: Int) -> Bool {
  visit.first_step <= step
    and if visit.ending is some(end) { step <= end.step } else { step <= step_count }
}
