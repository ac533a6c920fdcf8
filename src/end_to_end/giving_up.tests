// How `only while` and `within` are read, and what `run` prints when they give up.
import server/scenarios { CommandResult, run_command }
import ./machine { expect_run, with_files }

test "an `only while` gives up when its condition is false, and then doesn't start" with scenarios {
  trees = `
    fact called_off
    action chase  action pick_up  action back_up
    tree cover {
      choice {
        only while not called_off { do chase  do pick_up }
        do back_up
      }
    }
    `
  steps = `
    step
    step called_off is true
    step back_up succeeds
    step
    `
  expect_run(
    trees,
    steps,
    "",
    """
      Step 1
        Fielder: chase started
      > f.bt:3  tree cover                     started
      > f.bt:4    choice                       started
      > f.bt:5      only while not called_off  started
      > f.bt:5        do chase                 started
        f.bt:5        do pick_up
        f.bt:6      do back_up

      Step 2
        Given: called_off is true
        Fielder: chase canceled, back_up started
      > f.bt:3  tree cover
      > f.bt:4    choice
        f.bt:5      only while not called_off  gave up
        f.bt:5        do chase                 canceled
        f.bt:5        do pick_up
      > f.bt:6      do back_up                 started

      Step 3
        Given: back_up succeeds
        Fielder: back_up succeeded
        f.bt:3  tree cover                     succeeded
        f.bt:4    choice                       succeeded
        f.bt:5      only while not called_off
        f.bt:5        do chase
        f.bt:5        do pick_up
        f.bt:6      do back_up                 succeeded

      Step 4
        Fielder: back_up started
      > f.bt:3  tree cover                     started
      > f.bt:4    choice                       started
        f.bt:5      only while not called_off  condition is false
        f.bt:5        do chase
        f.bt:5        do pick_up
      > f.bt:6      do back_up                 started

      Summary of 4 steps
        f.bt:3  tree cover                     1-3 succeeded, 4 still running
        f.bt:4    choice                       1-3 succeeded, 4 still running
        f.bt:5      only while not called_off  1-2 gave up
        f.bt:5        do chase                 1-2 canceled
      ! f.bt:5        do pick_up               unvisited
        f.bt:6      do back_up                 2-3 succeeded, 4 still running
      Unvisited: 1 of 6 lines

      """,
  )
}

test "an ending passes outward in a block that's due, but starts nothing in it" with scenarios {
  trees = `
    fact ball_loose
    action chase  action pick_up  action throw
    tree cover {
      only while ball_loose {
        sequence {
          sequence { do chase }
          do pick_up
        }
      }
      do throw
    }
    `
  steps = `
    step
    step ball_loose is true
    step chase succeeds  ball_loose is false
    step ball_loose is true
    step chase fails  ball_loose is false
    step ball_loose is true
    step chase succeeds
    step pick_up succeeds  ball_loose is false
    `
  expect_run(
    trees,
    steps,
    "--summary",
    """
      Summary of 8 steps
        f.bt:3   tree cover               1 failed, 2-3 failed, 4-5 failed, 6-8 still running
        f.bt:4     only while ball_loose  2-3 gave up, 4-5 failed, 6-8 succeeded
        f.bt:5       sequence             2-3 interrupted, 4-5 failed, 6-8 succeeded
        f.bt:6         sequence           2-3 succeeded, 4-5 failed, 6-7 succeeded
        f.bt:6           do chase         2-3 succeeded, 4-5 failed, 6-7 succeeded
        f.bt:7         do pick_up         7-8 succeeded
        f.bt:10    do throw               8 still running
      Unvisited: 0 of 7 lines

      """,
  )
}

test "each use of a shared tree counts its own steps" with scenarios {
  trees = `
    kind End = keeper | bowler
    fact gloves_ready(end: End)
    action throw(end: End)  action run_in
    tree return_ball(end: End) {
      within 2 steps { wait until gloves_ready(end) }
      do throw(end)
    }
    tree cover {
      choice { use return_ball(keeper)  use return_ball(bowler)  do run_in }
    }
    `
  steps = `
    step
    step
    step
    step
    step gloves_ready(bowler) is true
    step throw(bowler) succeeds
    `
  expect_run(
    trees,
    steps,
    "--summary",
    """
      Summary of 6 steps
        f.bt:8  tree cover                               1-6 succeeded
        f.bt:9    choice                                 1-6 succeeded
        f.bt:9      use return_ball(keeper)              1-3 failed
        f.bt:5        within 2 steps                     1-3 timed out
        f.bt:5          wait until gloves_ready(keeper)  1-3 canceled
      ! f.bt:6        do throw(keeper)                   unvisited
        f.bt:9      use return_ball(bowler)              3-6 succeeded
        f.bt:5        within 2 steps                     3-5 succeeded
        f.bt:5          wait until gloves_ready(bowler)  3-5 succeeded
        f.bt:6        do throw(bowler)                   5-6 succeeded
      ! f.bt:9      do run_in                            unvisited
      Unvisited: 2 of 11 lines

      """,
  )
}

test "a branch that times out is held back" with scenarios {
  trees = `
    fact ball_coming
    action chase  action walk_in
    tree cover {
      interruptible choice {
        when ball_coming { within 1 step { do chase } }
        otherwise { do walk_in }
      }
    }
    `
  steps = `
    step ball_coming is true
    step
    step chase succeeds
    `
  expect_run(
    trees,
    steps,
    "",
    """
      Step 1
        Given: ball_coming is true
        Fielder: chase started
      > f.bt:3  tree cover              started
      > f.bt:4    interruptible choice  started
      > f.bt:5      when ball_coming    started
      > f.bt:5        within 1 step     started
      > f.bt:5          do chase        started
        f.bt:6      otherwise
        f.bt:6        do walk_in

      Step 2
        Fielder: chase canceled, walk_in started
      > f.bt:3  tree cover
      > f.bt:4    interruptible choice
        f.bt:5      when ball_coming    failed
        f.bt:5        within 1 step     timed out
        f.bt:5          do chase        canceled
      > f.bt:6      otherwise           started
      > f.bt:6        do walk_in        started

      Step 3
        Ignored, as it wasn't running: chase succeeds
      > f.bt:3  tree cover
      > f.bt:4    interruptible choice
        f.bt:5      when ball_coming    held back, as it already failed
        f.bt:5        within 1 step
        f.bt:5          do chase
      > f.bt:6      otherwise
      > f.bt:6        do walk_in        still running

      Summary of 3 steps
        f.bt:3  tree cover              1-3 still running
        f.bt:4    interruptible choice  1-3 still running
        f.bt:5      when ball_coming    1-2 failed
        f.bt:5        within 1 step     1-2 timed out
        f.bt:5          do chase        1-2 canceled
        f.bt:6      otherwise           2-3 still running
        f.bt:6        do walk_in        2-3 still running
      Unvisited: 0 of 7 lines

      """,
  )
}

test "a switch around a block that's due wins, and its next start counts afresh" with scenarios {
  trees = `
    fact catch_on  fact in_reach
    action dive  action chase
    tree cover {
      interruptible choice {
        when catch_on { only while in_reach { do dive } }
        otherwise { within 2 steps { do chase } }
      }
    }
    `
  steps = `
    step
    step
    step catch_on is true
    step
    step
    `
  expect_run(
    trees,
    steps,
    "--summary",
    """
      Summary of 5 steps
        f.bt:3  tree cover                 1-5 failed
        f.bt:4    interruptible choice     1-5 failed
        f.bt:5      when catch_on          3 failed
      ! f.bt:5        only while in_reach  unvisited
      ! f.bt:5          do dive            unvisited
        f.bt:6      otherwise              1-3 interrupted, 3-5 failed
        f.bt:6        within 2 steps       1-3 interrupted, 3-5 timed out
        f.bt:6          do chase           1-3 canceled, 3-5 canceled
      Unvisited: 2 of 8 lines

      """,
  )
}

test "no choice switches in a block that's due, and a switch doesn't restart its count"
    with scenarios {
  trees = `
    fact catch_on  fact called_off
    action dive  action chase
    tree cover {
      within 2 steps {
        interruptible choice {
          when catch_on { do dive }
          otherwise { only while not called_off { do chase } }
        }
      }
    }
    `
  steps = `
    step
    step
    step catch_on is true  called_off is true
    step catch_on is false  called_off is false
    step catch_on is true
    step
    `
  expect_run(
    trees,
    steps,
    "--summary",
    """
      Summary of 6 steps
        f.bt:3  tree cover                         1-3 failed, 4-6 failed
        f.bt:4    within 2 steps                   1-3 timed out, 4-6 timed out
        f.bt:5      interruptible choice           1-3 interrupted, 4-6 interrupted
        f.bt:6        when catch_on                5-6 interrupted
        f.bt:6          do dive                    5-6 canceled
        f.bt:7        otherwise                    1-3 interrupted, 4-5 interrupted
        f.bt:7          only while not called_off  1-3 interrupted, 4-5 interrupted
        f.bt:7            do chase                 1-3 canceled, 4-5 canceled
      Unvisited: 0 of 8 lines

      """,
  )
}

test "`only`, `while`, `within` and `steps` are still names" with scenarios {
  trees = `
    kind End = keeper | bowler
    fact within(end: End)  fact only  fact while
    action steps
    tree close_in(end: End) {
      only while within(end) and not only { within 1 steps { do steps } }
    }
    tree cover {
      wait until while
      within 1000000 step { use close_in(bowler) }
    }
    `
  with_files([("f.bt", trees)], () => {
    expect run_command("show f.bt") == CommandResult {
      stdout: """
        f.bt:7  tree cover
        f.bt:8    wait until while
        f.bt:9    within 1000000 steps
        f.bt:9      use close_in(bowler)
        f.bt:5        only while within(bowler) and not only
        f.bt:5          within 1 step
        f.bt:5            do steps

        """,
    }
  })
}

test "check refuses a `within` of no steps" with scenarios {
  trees = "action chase\ntree cover \{\n  within 0 steps \{ do chase }\n}\n"
  with_files([("f.bt", trees)], () => {
    expect run_command("check f.bt") == CommandResult {
      exit_code: 1,
      stderr: "f.bt:3:10: expected a number from 1 to 1000000, but found `0`\n",
    }
  })
}
