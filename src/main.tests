// These tests run the real main on a simulated machine.
import server/scenarios { CommandResult, run_command, write_file }

const common: [u8] = embed "../examples/common.bt"
const cover: [u8] = embed "../examples/cover.bt"

fn with_examples(scene: fn()) {
  scenarios.run(main, autostart: false, files: [("common.bt", common), ("cover.bt", cover)], scene)
}

test "check accepts the examples, in either order" with scenarios {
  with_examples(() => {
    for files in ["common.bt cover.bt", "cover.bt common.bt"] {
      expect run_command("check {files}")
        == CommandResult { stdout: "No mistakes in 2 trees, 5 actions and 5 facts.\n" }
    }
  })
}

test "check lists every mistake, and exits with 1" with scenarios {
  with_examples(() => {
    write_file("bad.bt", "tree slip \{\n  use return_ball(umpire)\n  do sledge\n}")
    expect run_command("check common.bt bad.bt") == CommandResult {
      exit_code: 1,
      stderr: """
        bad.bt:2:19: `umpire` isn't a value of End, which has keeper, bowler
        bad.bt:3:6: `sledge` isn't declared as an action

        """,
    }
  })
}

test "a wrong command line or an unreadable file exits with 2" with scenarios {
  with_examples(() => {
    expect run_command("check x")
      == CommandResult { exit_code: 2, stderr: "fielder: \"x\": no such file or folder\n" }
    write_file("binary.bt", [u8(255)])
    expect run_command("check binary.bt").exit_code == 2
    expect run_command("check").exit_code == 2
  })
}

test "show prints the tree that's asked for, with its arguments" with scenarios {
  with_examples(() => {
    expect run_command("show common.bt --tree 'return_ball(bowler)'") == CommandResult {
      stdout: """
        common.bt:16  tree return_ball(bowler)
        common.bt:17    do pick_up
        common.bt:18    wait until gloves_ready(bowler)
        common.bt:19    do throw(bowler)

        """,
    }

    expect run_command("show common.bt cover.bt").stdout.starts_with("cover.bt:1    tree cover\n")
  })
}

fn usage_error(message: Str) -> CommandResult {
  CommandResult { exit_code: 2, stderr: "fielder: {message}\n" }
}

test "show doesn't guess which tree is meant" with scenarios {
  with_examples(() => {
    write_file("slip.bt", `tree slip { do dive }`)
    expect run_command("show common.bt cover.bt slip.bt")
      == usage_error("choose a tree with --tree, such as one of cover, slip")
    expect run_command("show common.bt")
      == usage_error("there's no top-level tree without parameters, so name one with --tree")
    expect run_command("show common.bt --tree return_ball")
      == usage_error("--tree: `return_ball` takes 1 argument, but is given 0")
    expect run_command("show common.bt --tree dive")
      == usage_error("--tree: `dive` is an action, not a tree")
    expect run_command("show common.bt slip.bt --tree 'slip x'")
      == usage_error("--tree: expected nothing more, but found `x`")
  })
}
