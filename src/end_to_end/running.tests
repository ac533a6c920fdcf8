// What `run` prints for each step, and in its summary.
import server/scenarios { CommandResult, run_command, write_file }
import ./machine { drive, example_trees, expect_run, with_files }

const dive_chase_or_walk = `
  tree slip {
    interruptible choice {
      when catch_on { do dive }
      when ball_coming { do chase }
      otherwise { do walk_in }
    }
  }
  `

test "run prints the active path and what happened, for each step" with scenarios {
  with_files(example_trees, () => {
    write_file("slip.bt", dive_chase_or_walk)
    write_file(
      "t",
      `step  step "Edged" catch_on is true  step walk_in succeeds  step dive succeeds`,
    )
    expect run_command("run common.bt slip.bt -t t") == CommandResult {
      stdout: """
        Step 1
          Fielder: walk_in started
        > slip.bt:1  tree slip               started
        > slip.bt:2    interruptible choice  started
          slip.bt:3      when catch_on       condition is false
          slip.bt:3        do dive
          slip.bt:4      when ball_coming    condition is false
          slip.bt:4        do chase
        > slip.bt:5      otherwise           started
        > slip.bt:5        do walk_in        started

        Step 2: Edged
          Given: catch_on is true
          Fielder: walk_in canceled, dive started
        > slip.bt:1  tree slip
        > slip.bt:2    interruptible choice
        > slip.bt:3      when catch_on       started
        > slip.bt:3        do dive           started
          slip.bt:4      when ball_coming
          slip.bt:4        do chase
          slip.bt:5      otherwise           interrupted
          slip.bt:5        do walk_in        canceled

        Step 3
          Ignored, as it wasn't running: walk_in succeeds
        > slip.bt:1  tree slip
        > slip.bt:2    interruptible choice
        > slip.bt:3      when catch_on
        > slip.bt:3        do dive           still running
          slip.bt:4      when ball_coming
          slip.bt:4        do chase
          slip.bt:5      otherwise
          slip.bt:5        do walk_in

        Step 4
          Given: dive succeeds
          Fielder: dive succeeded
          slip.bt:1  tree slip               succeeded
          slip.bt:2    interruptible choice  succeeded
          slip.bt:3      when catch_on       succeeded
          slip.bt:3        do dive           succeeded
          slip.bt:4      when ball_coming
          slip.bt:4        do chase
          slip.bt:5      otherwise
          slip.bt:5        do walk_in

        Summary of 4 steps
          slip.bt:1  tree slip               1-4 succeeded
          slip.bt:2    interruptible choice  1-4 succeeded
          slip.bt:3      when catch_on       2-4 succeeded
          slip.bt:3        do dive           2-4 succeeded
        ! slip.bt:4      when ball_coming    unvisited
        ! slip.bt:4        do chase          unvisited
          slip.bt:5      otherwise           1-2 interrupted
          slip.bt:5        do walk_in        1-2 canceled
        Unvisited: 2 of 8 lines

        """,
    }
  })
}

test "a step's title can't control the terminal" with scenarios {
  with_files(example_trees, () => {
    write_file("t", "step \"\u{1b}[2J\"")
    expect run_command("run common.bt cover.bt -t t").stdout.starts_with("Step 1: \u{fffd}[2J\n")
  })
}

test "the summary tells the uses of a shared tree apart" with scenarios {
  with_files(example_trees, () => {
    write_file("t", drive)
    expect run_command("run common.bt cover.bt -t t --summary") == CommandResult {
      stdout: """
        Summary of 8 steps
          cover.bt:1    tree cover                                   1-8 succeeded
          cover.bt:2      interruptible choice                       1-8 succeeded
          cover.bt:3        when catch_on                            3-4 failed
          cover.bt:3          do dive                                3-4 failed
          cover.bt:4        when ball_coming and not called_off      2-3 interrupted, 4-8 succeeded
          cover.bt:5          do chase                               2-3 canceled, 4-5 succeeded
          cover.bt:6          choice                                 5-8 succeeded
        ! cover.bt:7            when batter_short(bowler)            unvisited
        ! cover.bt:7              use return_ball(bowler)            unvisited
        ! common.bt:17              do pick_up                       unvisited
        ! common.bt:18              wait until gloves_ready(bowler)  unvisited
        ! common.bt:19              do throw(bowler)                 unvisited
          cover.bt:8            otherwise                            5-8 succeeded
          cover.bt:8              use return_ball(keeper)            5-8 succeeded
          common.bt:17              do pick_up                       5-6 succeeded
          common.bt:18              wait until gloves_ready(keeper)  6-7 succeeded
          common.bt:19              do throw(keeper)                 7-8 succeeded
          cover.bt:11       otherwise                                1-2 interrupted
          cover.bt:11         do walk_in                             1-2 canceled
        Unvisited: 5 of 19 lines

        """,
    }
  })
}

test "the summary shows what's still running when the timeline ends" with scenarios {
  with_files(example_trees, () => {
    write_file("t", "step step")
    expect run_command("run common.bt cover.bt -t t --summary").stdout
      .contains(" 1-2 still running\nUnvisited: 15 of 19 lines\n")
  })
}

test "an action that finishes at a switch isn't canceled, and a `when` outlasts its condition"
    with scenarios {
  trees = `
    fact catch_on
    action dive  action chase  action pick_up
    tree cover {
      interruptible choice {
        when catch_on { do dive }
        otherwise { do chase  do pick_up }
      }
    }
    `
  steps = `
    step
    step chase succeeds  catch_on is true
    step catch_on is false
    `
  expect_run(
    trees,
    steps,
    "",
    """
      Step 1
        Fielder: chase started
      > f.bt:3  tree cover              started
      > f.bt:4    interruptible choice  started
        f.bt:5      when catch_on       condition is false
        f.bt:5        do dive
      > f.bt:6      otherwise           started
      > f.bt:6        do chase          started
        f.bt:6        do pick_up

      Step 2
        Given: catch_on is true, chase succeeds
        Fielder: chase succeeded, dive started
      > f.bt:3  tree cover
      > f.bt:4    interruptible choice
      > f.bt:5      when catch_on       started
      > f.bt:5        do dive           started
        f.bt:6      otherwise           interrupted
        f.bt:6        do chase          succeeded
        f.bt:6        do pick_up

      Step 3
        Given: catch_on is false
      > f.bt:3  tree cover
      > f.bt:4    interruptible choice
      > f.bt:5      when catch_on
      > f.bt:5        do dive           still running
        f.bt:6      otherwise
        f.bt:6        do chase
        f.bt:6        do pick_up

      Summary of 3 steps
        f.bt:3  tree cover              1-3 still running
        f.bt:4    interruptible choice  1-3 still running
        f.bt:5      when catch_on       2-3 still running
        f.bt:5        do dive           2-3 still running
        f.bt:6      otherwise           1-2 interrupted
        f.bt:6        do chase          1-2 succeeded
      ! f.bt:6        do pick_up        unvisited
      Unvisited: 1 of 7 lines

      """,
  )
}

test "a spare tree without parameters is followed, and a spaced `#` after a title is a comment"
    with scenarios {
  trees = `
    kind End = keeper | bowler
    fact tired
    action walk_in  action throw(end: End)
    tree fielder(end: End) { do throw(end) }
    tree go_home { do walk_in }
    `
  steps = `
    step "Ball " #2" is hit" tired is true
    `
  expect_run(
    trees,
    steps,
    "",
    """
      Step 1: Ball\u{20}
        Fielder: walk_in started
      > f.bt:5  tree go_home  started
      > f.bt:5    do walk_in  started

      Summary of 1 step
        f.bt:5  tree go_home  1 still running
        f.bt:5    do walk_in  1 still running
      Unvisited: 0 of 2 lines

      """,
  )
}
