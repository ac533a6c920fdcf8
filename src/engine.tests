import ./fixtures { library_of, tree_of }
import ./source { Source }

// Follows a timeline that has one item for each step, and lists what happened to actions in each.
fn actions(trees: Str, steps: [Str]) -> List<Text> {
  tree = tree_of(trees)
  script = Source { name: "t", text: steps.map(step => "step {step}").join("\n") }
  var fielder = Fielder.new(), log = List<Text>()
  for step in timeline.parse(script, library_of(trees)) {
    var happened = List<Text>()
    for event in fielder.take_step(tree, step) {
      if tree.nodes[event.node].line.role is :action(name) {
        happened.push("{name} {event.change.name}")
      }
    }

    log.push(happened.join(", "))
  }

  log
}

test "a sequence resumes at its unfinished child, and the tree starts again a step after it ends" {
  expect actions(`tree t { do chase  do pick_up }`, [
    "", "", "chase succeeds", "", "pick_up succeeds", "",
  ])
    == [
      "chase started",
      "",
      "chase succeeded, pick_up started",
      "",
      "pick_up succeeded",
      "chase started",
    ]
}

test "a failure ends a sequence, and a choice tries its next branch" {
  trees = `tree t { choice { sequence { do dive  do pick_up } do chase  do walk_in } }`
  expect actions(trees, ["", "dive fails", "chase succeeds"])
    == ["dive started", "dive failed, chase started", "chase succeeded"]
}

test "a choice with no branch to take fails" {
  expect actions(`tree t { choice { when catch_on { do dive } } do chase }`, [
    "", "catch_on is true",
  ]) == ["", "dive started"]
}

test "an ordinary choice stays with its branch" {
  trees = `tree t { choice { when catch_on { do dive } when ball_coming { do chase } } }`
  expect actions(trees, ["ball_coming is true", "catch_on is true  ball_coming is false"])
    == ["chase started", ""]
}

test "a wait ends as soon as its condition holds, even in the step in which it starts" {
  trees = `tree t { wait until catch_on  wait until not ball_coming  do dive }`
  expect actions(trees, ["", "", "catch_on is true"]) == ["", "", "dive started"]
}

test "an outcome only ends an action that was already running, with the same arguments" {
  steps = ["throw(keeper) succeeds", "", "throw(bowler) succeeds", "throw(keeper) succeeds", ""]
  expect actions(`tree t { do throw(keeper)  do throw(keeper) }`, steps)
    == ["throw(keeper) started", "", "", "throw(keeper) succeeded, throw(keeper) started", ""]
}

test "a second use of a shared tree starts from its top" {
  trees = `
    tree t { choice { use field(keeper)  use field(bowler) } }
    tree field(end: End) { do pick_up  do throw(end) }
    `
  expect actions(trees, ["", "pick_up succeeds", "throw(keeper) fails", "pick_up succeeds"]) == [
    "pick_up started",
    "pick_up succeeded, throw(keeper) started",
    "throw(keeper) failed, pick_up started",
    "pick_up succeeded, throw(bowler) started",
  ]
}
