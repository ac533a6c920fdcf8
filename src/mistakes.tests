// Plants one mistake in a drawn file, and says how it has to be reported.
import random { Rng }
import ./drawn { Call, Heading, Kind, Scenario }
import ./written { Page, Spot, Wanted }

type Slip =
  | unknown_name
  | name_of_another_sort
  | missing_argument
  | extra_argument
  | value_of_another_kind
  | parameter_of_another_kind
  | parameter_of_another_tree
  | given_twice

// `text` is the whole file, with the mistake in it.
pub data Mistake { text: Text, report: Text }

// What to write in a spot, and the complaint about the word that's `offset` characters into it.
type Change { text: Text, offset: Int = 0, complaint: Text }

// Returns a mistake of each sort that the page has room for, each at a random spot.
pub fn drawn_in(page: Page, scenario: Scenario, seed: u64) -> List<Mistake> {
  var rng = random.new(seed), spots = page.spots, mistakes = List<Mistake>()
  for slip in Slip.all {
    rng.shuffle(edit spots)
    for spot in spots {
      change = change_for(slip, spot, scenario, edit rng) else continue
      mistakes.push(Mistake {
        text: "{page.text[..spot.start]}{change.text}{page.text[spot.end..]}",
        report: "{page.name}:{spot.line}:{spot.column + change.offset}: {change.complaint}",
      })

      break
    }
  }

  mistakes
}

// Returns none if the slip can't be made at this spot.
fn change_for(slip: Slip, spot: Spot, scenario: Scenario, edit rng: Rng) -> Change? {
  call = spot.call
  match slip {
    :unknown_name => {
      name = ["{call.name}x", call.name.upper_ascii(), "keeper"][rng.below(3)]
      renamed(call, name, "isn't declared as {spot.wanted.words}")
    }
    :name_of_another_sort => {
      other = Wanted.all.filter(one => one != spot.wanted)[rng.below(3)]
      names = declared_as(other, scenario).map(heading => heading.name)
      renamed(call, names[rng.below(names.size)], "is {other.words}, not {spot.wanted.words}")
    }
    :missing_argument if not call.arguments.is_empty() => miscounted(call, call.arguments[1..])
    :extra_argument if spot.wanted is not :kind => miscounted(call, call.arguments + ["keeper"])
    :value_of_another_kind | :parameter_of_another_kind | :parameter_of_another_tree =>
      with_wrong_argument(slip, spot, scenario, edit rng)
    :given_twice if spot.inside is none => {
      first = "{call.spelled()} {if spot.wanted is :fact { "is true" } else { "fails" }} "
      complaint = "`{call.spelled()}` is given twice in this step"
      Change { text: first + call.spelled(), offset: first.size, complaint }
    }
    :missing_argument | :extra_argument | :given_twice => none
  }
}

fn declared_as(wanted: Wanted, scenario: Scenario) -> List<Heading> {
  match wanted {
    :kind => Kind.all.map(kind => Heading { name: kind.written })
    :fact => drawn.facts
    :action => drawn.actions
    :tree => scenario.trees.map(tree => tree.heading)
  }
}

fn renamed(call: Call, name: Str, complaint: Str) -> Change {
  Change { text: Call { ..call, name }.spelled(), complaint: "`{name}` {complaint}" }
}

fn miscounted(call: Call, arguments: [Text]) -> Change {
  takes = call.arguments.size.with_noun("argument", "arguments")
  complaint = "takes {takes}, but is given {arguments.size}"
  renamed(Call { ..call, arguments }, call.name, complaint)
}

fn with_wrong_argument(slip: Slip, spot: Spot, scenario: Scenario, edit rng: Rng) -> Change? {
  var call = spot.call
  if call.arguments.is_empty() { return none }
  at = rng.below(call.arguments.size)
  called = try declared_as(spot.wanted, scenario).first_where(one => one.name == call.name)
  needed = called.parameters[at].kind
  other: Kind = if needed is :end { :pace } else { :end }
  in_scope = spot.inside?.parameters else []
  var complaint = "isn't a value of {needed.written}, which has {needed.values.join(", ")}"
  if slip is :value_of_another_kind {
    call.arguments[at] = other.values[rng.below(2)]
  } else if slip is :parameter_of_another_kind {
    call.arguments[at] = (try in_scope.first_where(one => one.kind == other)).name
    complaint = "is of kind {other.written}, but {needed.written} is needed here"
  } else {
    unseen = drawn.parameter_names.filter(name => in_scope.all(one => one.name != name))
    call.arguments[at] = unseen[rng.below(unseen.size)]
  }

  offset = call.name.size + 1 + call.arguments[..at].sum(argument => argument.size + 2)
  Change { text: call.spelled(), offset, complaint: "`{call.arguments[at]}` {complaint}" }
}

// `text` is the whole file, with one more `use`. `reports` has each way in which the cycle that it
// makes could be reported, and is empty if it makes none.
pub data ExtraUse { text: Text, reports: List<Text> }

// Adds a use of each tree in turn, after a random `do` or `use` on the page.
pub fn extra_uses(page: Page, scenario: Scenario, seed: u64) -> List<ExtraUse> {
  var rng = random.new(seed), extras = List<ExtraUse>()
  spots = page.spots.filter(spot => spot.wanted is :action | :tree)
  for tree in scenario.trees {
    spot = rng.choice(spots) else break
    user = spot.inside else break
    arguments = tree.heading.parameters.map(parameter => "{parameter.kind.values[0]}")
    call = Call { name: tree.heading.name, arguments }
    extras.push(ExtraUse {
      text: "{page.text[..spot.end]} use {call.spelled()} {page.text[spot.end..]}",
      reports: routes(scenario, call.name, user.name)
        .flat_map(cycle => reports_of(scenario, cycle)),
    })
  }

  extras
}

// Lists every chain of uses from one tree to another, including both.
fn routes(scenario: Scenario, from: Str, to: Str) -> List<List<Text>> {
  start: List<Text> = [from]
  if from == to { return [start] }
  drawn.trees_used(scenario.tree(from).body)
    .flat_map(next => routes(scenario, next, to))
    .map(rest => start + rest)
}

// A cycle may be reported at any of its trees. This has each one's file and line, and its message.
fn reports_of(scenario: Scenario, cycle: [Text]) -> List<Text> {
  List.filled_by(cycle.size, at => {
    tree = scenario.tree(cycle[at])
    route = (cycle[at..] + cycle[..=at]).join(" -> ")
    "{tree.place}: `{tree.heading.name}` uses itself: {route}\n"
  })
}
