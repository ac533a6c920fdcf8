// What `show` prints, and which tree is chosen.
import server/scenarios { CommandResult, run_command, write_file }
import ./machine { example_trees, usage_error, with_files }

test "show prints the tree that's asked for, with its arguments" with scenarios {
  with_files(example_trees, () => {
    expect run_command("show common.bt --tree 'return_ball(bowler)'") == CommandResult {
      stdout: """
        common.bt:16  tree return_ball(bowler)
        common.bt:17    do pick_up
        common.bt:18    wait until gloves_ready(bowler)
        common.bt:19    do throw(bowler)

        """,
    }

    expect run_command("show common.bt cover.bt").stdout.starts_with("cover.bt:1    tree cover\n")
  })
}

test "show doesn't guess which tree is meant" with scenarios {
  with_files(example_trees, () => {
    write_file("slip.bt", `tree slip { do dive }`)
    expect run_command("show common.bt cover.bt slip.bt")
      == usage_error("choose a tree with --tree, such as one of cover, slip")
    expect run_command("show common.bt")
      == usage_error("there's no top-level tree without parameters, so name one with --tree")
    expect run_command("show common.bt --tree return_ball")
      == usage_error("--tree: `return_ball` takes 1 argument, but is given 0")
    expect run_command("show common.bt --tree dive")
      == usage_error("--tree: `dive` is an action, not a tree")
    expect run_command("show common.bt slip.bt --tree 'slip x'")
      == usage_error("--tree: expected nothing more, but found `x`")
  })
}

test "show fills in each use's arguments by position, and makes a condition's grouping plain"
    with scenarios {
  point = `
    tree point(near: End, far: End) {
      use send(far, near)
      use send(near, keeper)
    }
    `
  send = `
    kind End = keeper | bowler
    fact ready(end: End)  fact tired  fact urgent
    action relay(from: End, to: End)
    tree send(near: End, far: End) {
      wait until urgent or not tired and (ready(far))
      do relay(near, far)
    }
    `
  with_files([("point.bt", point), ("shared.bt", send)], () => {
    expect run_command("show point.bt shared.bt --tree 'point(keeper,bowler)'") == CommandResult {
      stdout: """
        point.bt:1   tree point(keeper, bowler)
        point.bt:2     use send(bowler, keeper)
        shared.bt:5      wait until urgent or (not tired and ready(keeper))
        shared.bt:6      do relay(bowler, keeper)
        point.bt:3     use send(keeper, keeper)
        shared.bt:5      wait until urgent or (not tired and ready(keeper))
        shared.bt:6      do relay(keeper, keeper)

        """,
    }
  })
}

test "of two unused trees in one file, neither is chosen" with scenarios {
  trees = `
    action dive
    tree slip { do dive }
    tree gully { do dive }
    `
  with_files([("f.bt", trees)], () => {
    expect run_command("show f.bt")
      == usage_error("choose a tree with --tree, such as one of slip, gully")
  })
}

test "a `#` in --tree begins a comment" with scenarios {
  with_files([("f.bt", `tree t { }  tree t2 { }`)], () => {
    expect run_command("show f.bt --tree 't#2'") == CommandResult { stdout: "f.bt:1  tree t\n" }
  })
}
