// Which tree files and timelines are accepted, and how their mistakes are reported.
import server/scenarios { CommandResult, run_command, write_file }
import ./machine { example_trees, with_files }

test "check accepts the examples, in either order" with scenarios {
  with_files(example_trees, () => {
    for files in ["common.bt cover.bt", "cover.bt common.bt"] {
      expect run_command("check {files}")
        == CommandResult { stdout: "No mistakes in 2 trees, 5 actions and 5 facts.\n" }
    }
  })
}

test "check lists every mistake, and exits with 1" with scenarios {
  with_files(example_trees, () => {
    write_file("bad.bt", "tree slip \{\n  use return_ball(umpire)\n  do sledge\n}")
    expect run_command("check common.bt bad.bt") == CommandResult {
      exit_code: 1,
      stderr: """
        bad.bt:2:19: `umpire` isn't a value of End, which has keeper, bowler
        bad.bt:3:6: `sledge` isn't declared as an action

        """,
    }
  })
}

test "the message for a wrong value doesn't list all of a large kind" with scenarios {
  values = List.filled_by(51, at => "v{at}")
  trees = "kind K = {values.join(" | ")}\naction go(k: K)\ntree t \{ do go(z) }\n"
  with_files([("f.bt", trees)], () => {
    expect run_command("check f.bt") == CommandResult {
      exit_code: 1,
      stderr: "f.bt:3:16: `z` isn't a value of K, which has {values[..50].join(", ")} and 1 more\n",
    }
  })
}

test "a mistake late in a timeline stops the run before its first step" with scenarios {
  with_files(example_trees, () => {
    write_file("t", "step\nstep\n  throw(umpire) fails")
    expect run_command("run common.bt cover.bt -t t") == CommandResult {
      exit_code: 1,
      stderr: "t:3:9: `umpire` isn't a value of End, which has keeper, bowler\n",
    }
  })
}

test "a `#` directly after a title is refused, and doesn't hide the rest of its line"
    with scenarios {
  (title, column) = each((`"Ball "#2" is hit"`, 13), (`"Ball \"#2\" is hit"`, 14))
  message = "a title can't hold a quote, and a comment needs a space before it here"
  with_files(example_trees, () => {
    write_file("t", "step {title} ball_coming is true\n")
    expect run_command("run common.bt cover.bt -t t")
      == CommandResult { exit_code: 1, stderr: "t:1:{column}: {message}\n" }
  })
}

test "a comment ends with its line, even where lines end with just a CR" with scenarios {
  with_files(example_trees, () => {
    write_file("bad.bt", "# First slip\rtree slip \{\r  do sledge\r}")
    expect run_command("check bad.bt") == CommandResult {
      exit_code: 1,
      stderr: "bad.bt:3:6: `sledge` isn't declared as an action\n",
    }

    write_file("t", "step  # The bowler runs in.\rstep\r  catch_on is true\r")
    expect run_command("run common.bt cover.bt -t t").stdout
      .contains("Step 2\n  Given: catch_on is true\n  Fielder: walk_in canceled, dive started\n")
  })
}

test "a cycle is reported at a tree that's in it" with scenarios {
  trees = `
    tree cover { use field }
    tree field { use recover }
    tree recover { use field }
    `
  with_files([("f.bt", trees)], () => {
    expect run_command("check f.bt") == CommandResult {
      exit_code: 1,
      stderr: "f.bt:2:6: `field` uses itself: field -> recover -> field\n",
    }
  })
}

test "a step can't give an action twice, however it's spaced" with scenarios {
  trees = `
    kind End = keeper | bowler
    action throw(end: End)
    tree t { do throw(keeper) }
    `
  steps = "step\rstep # the throw\r  throw(keeper) succeeds\r  throw( keeper ) fails\r"
  with_files([("f.bt", trees), ("f.timeline", steps)], () => {
    expect run_command("run f.bt --timeline f.timeline") == CommandResult {
      exit_code: 1,
      stderr: "f.timeline:4:3: `throw(keeper)` is given twice in this step\n",
    }
  })
}
