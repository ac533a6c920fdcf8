// These tests run the real main on a simulated machine.
import server/scenarios { CommandResult, run_command, write_file }
import ./end_to_end/machine {
  called_off, common, drive, example_trees, expect_run, six_steps, sweeper, usage_error, walker,
  with_files,
}

test "check accepts the examples, in either order" with scenarios {
  with_files(example_trees, () => {
    for files in ["common.bt cover.bt", "cover.bt common.bt"] {
      expect run_command("check {files}")
        == CommandResult { stdout: "No mistakes in 2 trees, 5 actions and 5 facts.\n" }
    }
  })
}

test "check lists every mistake, and exits with 1" with scenarios {
  with_files(example_trees, () => {
    write_file("bad.bt", "tree slip \{\n  use return_ball(umpire)\n  do sledge\n}")
    expect run_command("check common.bt bad.bt") == CommandResult {
      exit_code: 1,
      stderr: """
        bad.bt:2:19: `umpire` isn't a value of End, which has keeper, bowler
        bad.bt:3:6: `sledge` isn't declared as an action

        """,
    }
  })
}

test "the message for a wrong value doesn't list all of a large kind" with scenarios {
  values = List.filled_by(51, at => "v{at}")
  trees = "kind K = {values.join(" | ")}\naction go(k: K)\ntree t \{ do go(z) }\n"
  with_files([("f.bt", trees)], () => {
    expect run_command("check f.bt") == CommandResult {
      exit_code: 1,
      stderr: "f.bt:3:16: `z` isn't a value of K, which has {values[..50].join(", ")} and 1 more\n",
    }
  })
}

test "a wrong command line or an unreadable file exits with 2" with scenarios {
  with_files(example_trees, () => {
    expect run_command("check x")
      == CommandResult { exit_code: 2, stderr: "fielder: \"x\": no such file or folder\n" }
    write_file("binary.bt", [u8(255)])
    expect run_command("check binary.bt").exit_code == 2
    expect run_command("check").exit_code == 2
  })
}

test "show prints the tree that's asked for, with its arguments" with scenarios {
  with_files(example_trees, () => {
    expect run_command("show common.bt --tree 'return_ball(bowler)'") == CommandResult {
      stdout: """
        common.bt:16  tree return_ball(bowler)
        common.bt:17    do pick_up
        common.bt:18    wait until gloves_ready(bowler)
        common.bt:19    do throw(bowler)

        """,
    }

    expect run_command("show common.bt cover.bt").stdout.starts_with("cover.bt:1    tree cover\n")
  })
}

test "show doesn't guess which tree is meant" with scenarios {
  with_files(example_trees, () => {
    write_file("slip.bt", `tree slip { do dive }`)
    expect run_command("show common.bt cover.bt slip.bt")
      == usage_error("choose a tree with --tree, such as one of cover, slip")
    expect run_command("show common.bt")
      == usage_error("there's no top-level tree without parameters, so name one with --tree")
    expect run_command("show common.bt --tree return_ball")
      == usage_error("--tree: `return_ball` takes 1 argument, but is given 0")
    expect run_command("show common.bt --tree dive")
      == usage_error("--tree: `dive` is an action, not a tree")
    expect run_command("show common.bt slip.bt --tree 'slip x'")
      == usage_error("--tree: expected nothing more, but found `x`")
  })
}

const dive_chase_or_walk = `
  tree slip {
    interruptible choice {
      when catch_on { do dive }
      when ball_coming { do chase }
      otherwise { do walk_in }
    }
  }
  `

test "run prints the active path and what happened, for each step" with scenarios {
  with_files(example_trees, () => {
    write_file("slip.bt", dive_chase_or_walk)
    write_file(
      "t",
      `step  step "Edged" catch_on is true  step walk_in succeeds  step dive succeeds`,
    )
    expect run_command("run common.bt slip.bt -t t") == CommandResult {
      stdout: """
        Step 1
          Fielder: walk_in started
        > slip.bt:1  tree slip               started
        > slip.bt:2    interruptible choice  started
          slip.bt:3      when catch_on       condition is false
          slip.bt:3        do dive
          slip.bt:4      when ball_coming    condition is false
          slip.bt:4        do chase
        > slip.bt:5      otherwise           started
        > slip.bt:5        do walk_in        started

        Step 2: Edged
          Given: catch_on is true
          Fielder: walk_in canceled, dive started
        > slip.bt:1  tree slip
        > slip.bt:2    interruptible choice
        > slip.bt:3      when catch_on       started
        > slip.bt:3        do dive           started
          slip.bt:4      when ball_coming
          slip.bt:4        do chase
          slip.bt:5      otherwise           interrupted
          slip.bt:5        do walk_in        canceled

        Step 3
          Ignored, as it wasn't running: walk_in succeeds
        > slip.bt:1  tree slip
        > slip.bt:2    interruptible choice
        > slip.bt:3      when catch_on
        > slip.bt:3        do dive           still running
          slip.bt:4      when ball_coming
          slip.bt:4        do chase
          slip.bt:5      otherwise
          slip.bt:5        do walk_in

        Step 4
          Given: dive succeeds
          Fielder: dive succeeded
          slip.bt:1  tree slip               succeeded
          slip.bt:2    interruptible choice  succeeded
          slip.bt:3      when catch_on       succeeded
          slip.bt:3        do dive           succeeded
          slip.bt:4      when ball_coming
          slip.bt:4        do chase
          slip.bt:5      otherwise
          slip.bt:5        do walk_in

        Summary of 4 steps
          slip.bt:1  tree slip               1-4 succeeded
          slip.bt:2    interruptible choice  1-4 succeeded
          slip.bt:3      when catch_on       2-4 succeeded
          slip.bt:3        do dive           2-4 succeeded
        ! slip.bt:4      when ball_coming    unvisited
        ! slip.bt:4        do chase          unvisited
          slip.bt:5      otherwise           1-2 interrupted
          slip.bt:5        do walk_in        1-2 canceled
        Unvisited: 2 of 8 lines

        """,
    }
  })
}

test "a mistake late in a timeline stops the run before its first step" with scenarios {
  with_files(example_trees, () => {
    write_file("t", "step\nstep\n  throw(umpire) fails")
    expect run_command("run common.bt cover.bt -t t") == CommandResult {
      exit_code: 1,
      stderr: "t:3:9: `umpire` isn't a value of End, which has keeper, bowler\n",
    }
  })
}

test "a step's title can't control the terminal" with scenarios {
  with_files(example_trees, () => {
    write_file("t", "step \"\u{1b}[2J\"")
    expect run_command("run common.bt cover.bt -t t").stdout.starts_with("Step 1: \u{fffd}[2J\n")
  })
}

test "a `#` directly after a title is refused, and doesn't hide the rest of its line"
    with scenarios {
  (title, column) = each((`"Ball "#2" is hit"`, 13), (`"Ball \"#2\" is hit"`, 14))
  message = "a title can't hold a quote, and a comment needs a space before it here"
  with_files(example_trees, () => {
    write_file("t", "step {title} ball_coming is true\n")
    expect run_command("run common.bt cover.bt -t t")
      == CommandResult { exit_code: 1, stderr: "t:1:{column}: {message}\n" }
  })
}

test "a comment ends with its line, even where lines end with just a CR" with scenarios {
  with_files(example_trees, () => {
    write_file("bad.bt", "# First slip\rtree slip \{\r  do sledge\r}")
    expect run_command("check bad.bt") == CommandResult {
      exit_code: 1,
      stderr: "bad.bt:3:6: `sledge` isn't declared as an action\n",
    }

    write_file("t", "step  # The bowler runs in.\rstep\r  catch_on is true\r")
    expect run_command("run common.bt cover.bt -t t").stdout
      .contains("Step 2\n  Given: catch_on is true\n  Fielder: walk_in canceled, dive started\n")
  })
}

test "the summary tells the uses of a shared tree apart" with scenarios {
  with_files(example_trees, () => {
    write_file("t", drive)
    expect run_command("run common.bt cover.bt -t t --summary") == CommandResult {
      stdout: """
        Summary of 8 steps
          cover.bt:1    tree cover                                   1-8 succeeded
          cover.bt:2      interruptible choice                       1-8 succeeded
          cover.bt:3        when catch_on                            3-4 failed
          cover.bt:3          do dive                                3-4 failed
          cover.bt:4        when ball_coming and not called_off      2-3 interrupted, 4-8 succeeded
          cover.bt:5          do chase                               2-3 canceled, 4-5 succeeded
          cover.bt:6          choice                                 5-8 succeeded
        ! cover.bt:7            when batter_short(bowler)            unvisited
        ! cover.bt:7              use return_ball(bowler)            unvisited
        ! common.bt:17              do pick_up                       unvisited
        ! common.bt:18              wait until gloves_ready(bowler)  unvisited
        ! common.bt:19              do throw(bowler)                 unvisited
          cover.bt:8            otherwise                            5-8 succeeded
          cover.bt:8              use return_ball(keeper)            5-8 succeeded
          common.bt:17              do pick_up                       5-6 succeeded
          common.bt:18              wait until gloves_ready(keeper)  6-7 succeeded
          common.bt:19              do throw(keeper)                 7-8 succeeded
          cover.bt:11       otherwise                                1-2 interrupted
          cover.bt:11         do walk_in                             1-2 canceled
        Unvisited: 5 of 19 lines

        """,
    }
  })
}

test "the summary shows what's still running when the timeline ends" with scenarios {
  with_files(example_trees, () => {
    write_file("t", "step step")
    expect run_command("run common.bt cover.bt -t t --summary").stdout
      .contains(" 1-2 still running\nUnvisited: 15 of 19 lines\n")
  })
}

const readme: [u8] = embed "../README.md"

test "the README's examples of giving up and of --steps run as shown" with scenarios {
  files = [
    ("examples/common.bt", common),
    ("examples/sweeper.bt", sweeper),
    ("examples/called_off.timeline", called_off),
  ]
  option = each("--summary", "--steps 6")
  command =
    "run examples/common.bt examples/sweeper.bt --timeline examples/called_off.timeline {option}"
  with_files(files, () => {
    result = run_command(command)
    expect (result.exit_code, result.stderr) == (0, "")
    expect readme.contains(sweeper)
    expect readme.contains("out/fielder {command}\n\n```\n{result.stdout}```\n")
  })
}

// No file exists here, so trying to read one would give another message.
test "an option with a value can't be repeated, in any spelling" with scenarios {
  cases: List<(Str, Str, List<Str>)> = [
    ("run f.bt", "--timeline", ["-t a", "-ta", "--timeline b", "--timeline=b"]),
    ("run f.bt -t a", "--steps", ["--steps 2", "--steps=3", "--steps x"]),
    ("run f.bt -t a", "--tree", ["--tree nope", "--tree=t"]),
    ("show f.bt", "--tree", ["--tree t", "--tree="]),
  ]
  with_files([], () => {
    for (command, option, spellings) in cases {
      for first in spellings {
        for second in spellings {
          expect run_command("{command} {first} {second}")
            == usage_error("{option} was given twice (see --help)")
        }
      }
    }
  })
}

test "--summary has no value to lose, so it can be repeated" with scenarios {
  with_files([("f.bt", walker), ("t", six_steps)], () => {
    expect run_command("run f.bt -t t --summary --summary")
      == CommandResult { stdout: run_command("run f.bt -t t --summary").stdout }
  })
}

const thrower = `
  kind End = keeper | bowler
  fact ball_coming
  action dive
  action throw(end: End)
  tree t {
    do throw(keeper)
  }
  `

test "the summary tells of an outcome that was ignored in a step that isn't shown" with scenarios {
  expect_run(
    thrower,
    "step  step throw(bowler) succeeds  step",
    "--summary",
    """
      Summary of 3 steps
        Ignored in steps not shown: 1 outcome, first in step 2: throw(bowler) succeeds
        f.bt:5  tree t              1-3 still running
        f.bt:6    do throw(keeper)  1-3 still running
      Unvisited: 0 of 2 lines

      """,
  )
}

test "ignored outcomes are counted on both sides of a range, and in it too with --summary"
    with scenarios {
  steps = `
    step "Ball #1" # the throw has not started yet
      throw(keeper) fails
      dive succeeds
    step "Ball #2" ball_coming is true# a comment
      throw(bowler) succeeds
    step
      throw(keeper) succeeds
      dive fails
    `
  expect_run(
    thrower,
    steps,
    "--steps 2",
    """
      Step 2: Ball #2
        Given: ball_coming is true
        Ignored, as it wasn't running: throw(bowler) succeeds
      > f.bt:5  tree t
      > f.bt:6    do throw(keeper)  still running

      Summary of step 2
        Ignored in steps not shown: 3 outcomes, first in step 1: throw(keeper) fails
        f.bt:5  tree t              1-3 succeeded
        f.bt:6    do throw(keeper)  1-3 succeeded
      Unvisited: 0 of 2 lines

      """,
  )

  expect_run(
    thrower,
    steps,
    "--summary --steps 2",
    """
      Summary of step 2
        Ignored in steps not shown: 4 outcomes, first in step 1: throw(keeper) fails
        f.bt:5  tree t              1-3 succeeded
        f.bt:6    do throw(keeper)  1-3 succeeded
      Unvisited: 0 of 2 lines

      """,
  )
}

test "the count of ignored outcomes has commas, and the step's number doesn't" with scenarios {
  expect_run(
    thrower,
    "step ".repeat(1000) + "step dive fails ".repeat(1200),
    "--summary",
    """
      Summary of 2,200 steps
        Ignored in steps not shown: 1,200 outcomes, first in step 1001: dive fails
        f.bt:5  tree t              1-2200 still running
        f.bt:6    do throw(keeper)  1-2200 still running
      Unvisited: 0 of 2 lines

      """,
  )
}
