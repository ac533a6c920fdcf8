// What `run --steps` prints, and which ranges it refuses.
import server/scenarios { CommandResult, run_command, write_file }
import ./machine { expect_run, six_steps, usage_error, walker, with_files }

test "--steps prints only those steps, as they read without it" with scenarios {
  with_files([("f.bt", walker), ("t", six_steps)], () => {
    whole = run_command("run f.bt -t t").stdout.split_text("\n\n").map(step => "{step}\n\n")
    for first in 1..=6 {
      for last in first..=6 {
        printed = run_command("run f.bt -t t --steps {first}-{last}").stdout
        expect printed.starts_with("{whole[first - 1..last].join("")}Summary of ")
      }
    }
  })
}

test "a wrong --steps is a wrong command line" with scenarios {
  with_files([("f.bt", walker), ("t", six_steps)], () => {
    for range in ["7-9", "7", "99999999999999999999"] {
      expect run_command("run f.bt -t t --steps {range}")
        == usage_error("--steps: the timeline ends at step 6")
    }

    for range in ["4-2", "0-3", "-3", "two", "''"] {
      expect run_command("run f.bt -t t --steps {range}") == usage_error(
        "--steps must be A or A-B, in digits, with A at least 1 and B at least A (see --help)"
      )
    }
  })
}

test "mistakes in files come after a malformed --steps, and before one past the end"
    with scenarios {
  with_files([("f.bt", walker), ("t", six_steps)], () => {
    write_file("t", "step  step sledge fails")
    expect run_command("run f.bt -t t --steps 0").exit_code == 2
    expect run_command("run f.bt -t t --steps {each(1, 9)}")
      == CommandResult { exit_code: 1, stderr: "t:1:12: `sledge` isn't declared as an action\n" }
  })
}

const close_catcher = `
  fact catch_on
  fact called_off
  action dive
  action crouch
  action back_up
  tree slip {
    interruptible choice {
      when catch_on { do dive }
      when called_off { do back_up }
      otherwise { do crouch }
    }
  }
  `

const two_balls = `
  step "First ball"  step catch_on is true  step dive succeeds  catch_on is false
  step "Second ball"  step "Edged" catch_on is true  step "Dropped" dive fails
  step  step crouch succeeds
  `

test "the summary of some steps lists whole runs, even those that end later" with scenarios {
  expect_run(
    close_catcher,
    two_balls,
    "--steps 5-6",
    """
      Step 5: Edged
        Given: catch_on is true
        Fielder: crouch canceled, dive started
      > f.bt:6   tree slip
      > f.bt:7     interruptible choice
      > f.bt:8       when catch_on       started
      > f.bt:8         do dive           started
        f.bt:9       when called_off
        f.bt:9         do back_up
        f.bt:10      otherwise           interrupted
        f.bt:10        do crouch         canceled

      Step 6: Dropped
        Given: dive fails
        Fielder: dive failed, crouch started
      > f.bt:6   tree slip
      > f.bt:7     interruptible choice
        f.bt:8       when catch_on       failed
        f.bt:8         do dive           failed
        f.bt:9       when called_off     condition is false
        f.bt:9         do back_up
      > f.bt:10      otherwise           started
      > f.bt:10        do crouch         started

      Summary of steps 5-6
        f.bt:6   tree slip               4-8 succeeded
        f.bt:7     interruptible choice  4-8 succeeded
        f.bt:8       when catch_on       5-6 failed
        f.bt:8         do dive           5-6 failed
      ! f.bt:9       when called_off     unvisited
      ! f.bt:9         do back_up        unvisited
        f.bt:10      otherwise           4-5 interrupted, 6-8 succeeded
        f.bt:10        do crouch         4-5 canceled, 6-8 succeeded
      Unvisited: 2 of 8 lines

      """,
  )
}

test "--summary with --steps prints only the narrowed summary" with scenarios {
  expect_run(
    close_catcher,
    two_balls,
    "--summary --steps 2-3",
    """
      Summary of steps 2-3
        f.bt:6   tree slip               1-3 succeeded
        f.bt:7     interruptible choice  1-3 succeeded
        f.bt:8       when catch_on       2-3 succeeded
        f.bt:8         do dive           2-3 succeeded
      ! f.bt:9       when called_off     unvisited
      ! f.bt:9         do back_up        unvisited
        f.bt:10      otherwise           1-2 interrupted
        f.bt:10        do crouch         1-2 canceled
      Unvisited: 2 of 8 lines

      """,
  )

  expect_run(
    walker,
    six_steps,
    "--summary --steps 4-4",
    """
      Summary of step 4
        f.bt:2  tree mid_on   3-5 succeeded
        f.bt:3    do walk_in  3-5 succeeded
      Unvisited: 0 of 2 lines

      """,
  )
}

test "a line that ran only before or after the range isn't unvisited" with scenarios {
  expect_run(
    close_catcher,
    two_balls,
    "--summary --steps 1",
    """
      Summary of step 1
        f.bt:6   tree slip               1-3 succeeded
        f.bt:7     interruptible choice  1-3 succeeded
        f.bt:8       when catch_on
        f.bt:8         do dive
      ! f.bt:9       when called_off     unvisited
      ! f.bt:9         do back_up        unvisited
        f.bt:10      otherwise           1-2 interrupted
        f.bt:10        do crouch         1-2 canceled
      Unvisited: 2 of 8 lines

      """,
  )

  expect_run(
    close_catcher,
    two_balls,
    "--summary --steps 7-8",
    """
      Summary of steps 7-8
        f.bt:6   tree slip               4-8 succeeded
        f.bt:7     interruptible choice  4-8 succeeded
        f.bt:8       when catch_on
        f.bt:8         do dive
      ! f.bt:9       when called_off     unvisited
      ! f.bt:9         do back_up        unvisited
        f.bt:10      otherwise           6-8 succeeded
        f.bt:10        do crouch         6-8 succeeded
      Unvisited: 2 of 8 lines

      """,
  )
}

test "one step can be asked for, and what's still running runs to the timeline's end"
    with scenarios {
  trees = `
    kind End = keeper | bowler
    fact gloves_ready(end: End)
    action throw(end: End)
    action hold
    tree send(end: End) {
      within 2 steps {
        wait until gloves_ready(end)
      }
    }
    tree sweeper {
      choice {
        sequence { use send(keeper)  do throw(keeper) }
        do hold
      }
    }
    `
  steps = `step  step  step  step hold succeeds  step  step  step "Too late"  step`
  expect_run(
    trees,
    steps,
    "--steps 7",
    """
      Step 7: Too late
        Fielder: hold started
      > f.bt:10  tree sweeper
      > f.bt:11    choice
        f.bt:12      sequence                               failed
        f.bt:12        use send(keeper)                     failed
        f.bt:6           within 2 steps                     timed out
        f.bt:7             wait until gloves_ready(keeper)  canceled
        f.bt:12        do throw(keeper)
      > f.bt:13      do hold                                started

      Summary of step 7
        f.bt:10  tree sweeper                               5-8 still running
        f.bt:11    choice                                   5-8 still running
        f.bt:12      sequence                               5-7 failed
        f.bt:12        use send(keeper)                     5-7 failed
        f.bt:6           within 2 steps                     5-7 timed out
        f.bt:7             wait until gloves_ready(keeper)  5-7 canceled
      ! f.bt:12        do throw(keeper)                     unvisited
        f.bt:13      do hold                                7-8 still running
      Unvisited: 1 of 8 lines

      """,
  )
}

test "a range that goes past the timeline ends at its last step" with scenarios {
  expect_run(
    walker,
    six_steps,
    "--steps 5-99",
    """
      Step 5
        Given: walk_in succeeds
        Fielder: walk_in succeeded
        f.bt:2  tree mid_on   succeeded
        f.bt:3    do walk_in  succeeded

      Step 6
        Fielder: walk_in started
      > f.bt:2  tree mid_on   started
      > f.bt:3    do walk_in  started

      Summary of steps 5-6
        f.bt:2  tree mid_on   3-5 succeeded, 6 still running
        f.bt:3    do walk_in  3-5 succeeded, 6 still running
      Unvisited: 0 of 2 lines

      """,
  )
}

test "the steps in a summary's heading have no commas" with scenarios {
  expect_run(
    walker,
    "step ".repeat(1001),
    "--summary --steps 01000-2000",
    """
      Summary of steps 1000-1001
        f.bt:2  tree mid_on   1-1001 still running
        f.bt:3    do walk_in  1-1001 still running
      Unvisited: 0 of 2 lines

      """,
  )
}

test "a run is listed even if it neither starts nor ends in the range" with scenarios {
  trees = `
    action chase  action pick_up  action throw  action walk_in
    tree cover {
      do chase
      do pick_up
      do throw
      do walk_in
    }
    `
  steps = `
    step
    step chase succeeds
    step
    step pick_up succeeds
    `
  expect_run(
    trees,
    steps,
    "--summary --steps 3",
    """
      Summary of step 3
        f.bt:2  tree cover    1-4 still running
        f.bt:3    do chase
        f.bt:4    do pick_up  2-4 succeeded
        f.bt:5    do throw
      ! f.bt:6    do walk_in  unvisited
      Unvisited: 1 of 5 lines

      """,
  )
}
