// Remembers in which steps each node ran, over a whole timeline.
import ./engine { Change, Event }

// One run of a node. It has no ending while it's still going on.
pub data Visit { first_step: Int, ending: Ending? = none }

pub data Ending { step: Int, change: Change }

// `visits` has a list for each node of the tree.
pub type History { pub readonly visits: List<List<Visit>>, pub readonly step_count: Int = 0 }

pub fn History.new(node_count: Size) -> History {
  History { visits: List.filled(node_count, List<Visit>()) }
}

// Adds the next step.
pub fn History.record(edit self, events: [Event]) {
  // A node stays unvisited for just as long as it's never started.
  claim @visits.size == (old @visits).size
  claim every node in 0..@visits.size {
    @is_unvisited(node)
      == ((old self).is_unvisited(node) and not events.has(Event { node, change: :started }))
  }

  @step_count += 1
  for event in events {
    match event.change {
      :started => @visits[event.node].push(Visit { first_step: @step_count })
      :passed_over => {}
      :succeeded | :failed | :canceled | :interrupted => {
        edit visit = @visits[event.node].last() else panic("a node ended without starting")
        if visit.ending is not none { panic("a node ended twice") }
        visit.ending = Ending { step: @step_count, change: event.change }
      }
    }
  }
}

pub fn History.is_unvisited(self, node: Int) -> Bool { @visits[node].is_empty() }
