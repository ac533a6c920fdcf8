// How the summary counts the outcomes that were ignored in steps that aren't printed.
import server/scenarios
import ./machine { expect_run }

const thrower = `
  kind End = keeper | bowler
  fact ball_coming
  action dive
  action throw(end: End)
  tree t {
    do throw(keeper)
  }
  `

test "the summary tells of an outcome that was ignored in a step that isn't shown" with scenarios {
  expect_run(
    thrower,
    "step  step throw(bowler) succeeds  step",
    "--summary",
    """
      Summary of 3 steps
        Ignored in steps not shown: 1 outcome, first in step 2: throw(bowler) succeeds
        f.bt:5  tree t              1-3 still running
        f.bt:6    do throw(keeper)  1-3 still running
      Unvisited: 0 of 2 lines

      """,
  )
}

test "ignored outcomes are counted on both sides of a range, and in it too with --summary"
    with scenarios {
  steps = `
    step "Ball #1" # the throw has not started yet
      throw(keeper) fails
      dive succeeds
    step "Ball #2" ball_coming is true# a comment
      throw(bowler) succeeds
    step
      throw(keeper) succeeds
      dive fails
    `
  expect_run(
    thrower,
    steps,
    "--steps 2",
    """
      Step 2: Ball #2
        Given: ball_coming is true
        Ignored, as it wasn't running: throw(bowler) succeeds
      > f.bt:5  tree t
      > f.bt:6    do throw(keeper)  still running

      Summary of step 2
        Ignored in steps not shown: 3 outcomes, first in step 1: throw(keeper) fails
        f.bt:5  tree t              1-3 succeeded
        f.bt:6    do throw(keeper)  1-3 succeeded
      Unvisited: 0 of 2 lines

      """,
  )

  expect_run(
    thrower,
    steps,
    "--summary --steps 2",
    """
      Summary of step 2
        Ignored in steps not shown: 4 outcomes, first in step 1: throw(keeper) fails
        f.bt:5  tree t              1-3 succeeded
        f.bt:6    do throw(keeper)  1-3 succeeded
      Unvisited: 0 of 2 lines

      """,
  )
}

test "the count of ignored outcomes has commas, and the step's number doesn't" with scenarios {
  expect_run(
    thrower,
    "step ".repeat(1000) + "step dive fails ".repeat(1200),
    "--summary",
    """
      Summary of 2,200 steps
        Ignored in steps not shown: 1,200 outcomes, first in step 1001: dive fails
        f.bt:5  tree t              1-2200 still running
        f.bt:6    do throw(keeper)  1-2200 still running
      Unvisited: 0 of 2 lines

      """,
  )
}
