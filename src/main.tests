// These tests run the real main on a simulated machine.
import server/scenarios { CommandResult, run_command, write_file }

const common: [u8] = embed "../examples/common.bt"
const cover: [u8] = embed "../examples/cover.bt"

fn with_examples(scene: fn()) {
  scenarios.run(main, autostart: false, files: [("common.bt", common), ("cover.bt", cover)], scene)
}

test "check accepts the examples, in either order" with scenarios {
  with_examples(() => {
    for files in ["common.bt cover.bt", "cover.bt common.bt"] {
      expect run_command("check {files}")
        == CommandResult { stdout: "No mistakes in 2 trees, 5 actions and 5 facts.\n" }
    }
  })
}

test "check lists every mistake, and exits with 1" with scenarios {
  with_examples(() => {
    write_file("bad.bt", "tree slip \{\n  use return_ball(umpire)\n  do sledge\n}")
    expect run_command("check common.bt bad.bt") == CommandResult {
      exit_code: 1,
      stderr: """
        bad.bt:2:19: `umpire` isn't a value of End, which has keeper, bowler
        bad.bt:3:6: `sledge` isn't declared as an action

        """,
    }
  })
}

test "a wrong command line or an unreadable file exits with 2" with scenarios {
  with_examples(() => {
    expect run_command("check x")
      == CommandResult { exit_code: 2, stderr: "fielder: \"x\": no such file or folder\n" }
    write_file("binary.bt", [u8(255)])
    expect run_command("check binary.bt").exit_code == 2
    expect run_command("check").exit_code == 2
  })
}
