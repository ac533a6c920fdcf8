import ./fixtures { library_of, tree_of }
import ./source { Source }

// Follows a timeline that has one item for each step, and lists what happened to actions in each.
fn actions(trees: Str, steps: [Str]) -> List<Text> {
  tree = tree_of(trees)
  script = Source { name: "t", text: steps.map(step => "step {step}").join("\n") }
  var fielder = Fielder.new(), log = List<Text>()
  for step in timeline.parse(script, library_of(trees)) {
    var happened = List<Text>()
    for event in fielder.take_step(tree, step) {
      if tree.nodes[event.node].line.role is :action(name) {
        happened.push("{name} {event.change.name}")
      }
    }

    log.push(happened.join(", "))
  }

  log
}

test "a sequence resumes at its unfinished child, and the tree starts again a step after it ends" {
  expect actions(`tree t { do chase  do pick_up }`, [
    "", "", "chase succeeds", "", "pick_up succeeds", "",
  ])
    == [
      "chase started",
      "",
      "chase succeeded, pick_up started",
      "",
      "pick_up succeeded",
      "chase started",
    ]
}

test "a failure ends a sequence, and a choice tries its next branch" {
  trees = `tree t { choice { sequence { do dive  do pick_up } do chase  do walk_in } }`
  expect actions(trees, ["", "dive fails", "chase succeeds"])
    == ["dive started", "dive failed, chase started", "chase succeeded"]
}

test "a choice with no branch to take fails" {
  expect actions(`tree t { choice { when catch_on { do dive } } do chase }`, [
    "", "catch_on is true",
  ]) == ["", "dive started"]
}

test "an ordinary choice stays with its branch" {
  trees = `tree t { choice { when catch_on { do dive } when ball_coming { do chase } } }`
  expect actions(trees, ["ball_coming is true", "catch_on is true  ball_coming is false"])
    == ["chase started", ""]
}

test "a wait ends as soon as its condition holds, even in the step in which it starts" {
  trees = `tree t { wait until catch_on  wait until not ball_coming  do dive }`
  expect actions(trees, ["", "", "catch_on is true"]) == ["", "", "dive started"]
}

test "an outcome only ends an action that was already running, with the same arguments" {
  steps = ["throw(keeper) succeeds", "", "throw(bowler) succeeds", "throw(keeper) succeeds", ""]
  expect actions(`tree t { do throw(keeper)  do throw(keeper) }`, steps)
    == ["throw(keeper) started", "", "", "throw(keeper) succeeded, throw(keeper) started", ""]
}

test "a second use of a shared tree starts from its top" {
  trees = `
    tree t { choice { use field(keeper)  use field(bowler) } }
    tree field(end: End) { do pick_up  do throw(end) }
    `
  expect actions(trees, ["", "pick_up succeeds", "throw(keeper) fails", "pick_up succeeds"]) == [
    "pick_up started",
    "pick_up succeeded, throw(keeper) started",
    "throw(keeper) failed, pick_up started",
    "pick_up succeeded, throw(bowler) started",
  ]
}

const catch_or_field = `
  tree t {
    interruptible choice {
      when catch_on { do dive }
      when ball_coming { do chase  do pick_up }
      otherwise { do walk_in }
    }
  }
  `

test "a higher branch takes over at once, and cancels the old action once" {
  expect actions(catch_or_field, [
    "",
    "ball_coming is true",
    "",
    "catch_on is true",
    "",
    "chase succeeds",
  ])
    == [
      "walk_in started",
      "walk_in canceled, chase started",
      "",
      "chase canceled, dive started",
      "",
      "",
    ]
}

test "the highest branch wins, and a lower one never interrupts" {
  expect actions(catch_or_field, ["", "ball_coming is true  catch_on is true", "catch_on is false"])
    == ["walk_in started", "walk_in canceled, dive started", ""]
}

test "an action that finishes as it's interrupted isn't canceled, and its sequence goes no further" {
  expect actions(catch_or_field, ["ball_coming is true", "chase succeeds  catch_on is true"])
    == ["chase started", "chase succeeded, dive started"]
}

test "a running branch carries on when its own condition stops holding" {
  expect actions(catch_or_field, ["ball_coming is true", "ball_coming is false", "chase succeeds"])
    == ["chase started", "", "chase succeeded, pick_up started"]
}

test "an interrupted branch starts from its top the next time" {
  steps = [
    "ball_coming is true",
    "chase succeeds",
    "catch_on is true",
    "catch_on is false  dive fails",
  ]
  expect actions(catch_or_field, steps)[2..]
    == ["pick_up canceled, dive started", "dive failed, chase started"]
}

test "a branch that failed doesn't interrupt again while its condition still holds" {
  expect actions(catch_or_field, ["catch_on is true", "dive fails", ""])
    == ["dive started", "dive failed, walk_in started", ""]
}

test "a branch that fails at once cancels the one below it once, and then lets it finish" {
  trees = `
    tree t {
      interruptible choice {
        when ball_coming { choice { when catch_on { do dive } } }
        otherwise { do chase  do pick_up }
      }
    }
    `
  expect actions(trees, ["", "ball_coming is true", "", "chase succeeds"])
    == ["chase started", "chase canceled, chase started", "", "chase succeeded, pick_up started"]
  expect actions(trees, ["ball_coming is true", "", "", "chase succeeds"])
    == ["chase started", "", "", "chase succeeded, pick_up started"]
}

test "a false condition releases a branch, even in the step in which it fails" {
  steps = ["catch_on is true", "dive fails", "catch_on is false", "catch_on is true"]
  expect actions(catch_or_field, steps)[2..] == ["", "walk_in canceled, dive started"]
  at_once = ["catch_on is true", "dive fails  catch_on is false", "catch_on is true"]
  expect actions(catch_or_field, at_once)[2] == "walk_in canceled, dive started"
}

test "only the value of its whole condition releases a branch" {
  trees = `
    tree t {
      interruptible choice { when catch_on or ball_coming { do dive } otherwise { do walk_in } }
    }
    `
  expect actions(trees, [
    "catch_on is true",
    "dive fails",
    "ready(keeper) is true",
    "catch_on is false  ball_coming is true",
    "catch_on is true",
  ])[2..] == ["", "", ""]
}

test "another branch takes over while a higher one is held back" {
  expect actions(catch_or_field, ["catch_on is true", "dive fails", "ball_coming is true"])[2]
    == "walk_in canceled, chase started"
}

test "a choice that starts afresh, or moves on after a failure, tries a held-back branch" {
  expect actions(catch_or_field, ["catch_on is true", "dive fails", "walk_in succeeds", ""])[3]
    == "dive started"
  steps = ["ball_coming is true", "chase fails", "catch_on is true", "dive fails"]
  expect actions(catch_or_field, steps)[3] == "dive failed, chase started"
}

test "when nested choices both want to switch, the outer one does, with one cancel" {
  trees = `
    tree t { interruptible choice { when catch_on { do dive } otherwise { use field } } }
    tree field { interruptible choice { when ball_coming { do chase } otherwise { do walk_in } } }
    `
  expect actions(trees, ["", "ball_coming is true  catch_on is true"])[1]
    == "walk_in canceled, dive started"
  expect actions(trees, ["", "ball_coming is true"])[1] == "walk_in canceled, chase started"
}

test "a choice that has ended can't interrupt what comes after it" {
  trees = `tree t { interruptible choice { when catch_on { do dive } otherwise { } } do chase }`
  expect actions(trees, ["", "catch_on is true"]) == ["chase started", ""]
}

test "a choice in a block that's due doesn't try its next branch" {
  trees =
    `tree t { choice { only while not catch_on { choice { do chase  do dive } } do walk_in } }`
  expect actions(trees, ["", "chase fails  catch_on is true"])[1] == "chase failed, walk_in started"
}

test "a wait that finishes as its block is due makes the block succeed" {
  trees = `tree t { only while not catch_on { wait until catch_on } do dive }`
  expect actions(trees, ["", "catch_on is true"]) == ["", "dive started"]
}

test "of nested blocks that are due together, the outer one gives up, with one cancel" {
  trees = `
    tree t { choice { only while not catch_on { use field } do dive } }
    tree field { choice { only while not ball_coming { do walk_in } do chase } }
    `
  expect actions(trees, ["", "ball_coming is true  catch_on is true"])[1]
    == "walk_in canceled, dive started"
  expect actions(trees, ["", "ball_coming is true"])[1] == "walk_in canceled, chase started"
}

test "an action that finishes just in time isn't canceled, but nothing after it in the block starts" {
  steps = ["", "", "chase succeeds"]
  expect actions(`tree t { within 2 steps { do chase } do pick_up }`, steps)
    == ["chase started", "", "chase succeeded, pick_up started"]
  expect actions(`tree t { choice { within 2 steps { do chase  do pick_up } do walk_in } }`, steps)
    == ["chase started", "", "chase succeeded, walk_in started"]
}
