// The command in 4 MB of memory, on trees whose listing or expansion would take far more.
import io
import tasks
import server/scenarios { CommandResult, run_command }
import ../main
import ./machine { with_files }

fn main_in_little_memory() -> u8 {
  tasks.isolated(
    limits: tasks.Limits { memory: 4 << 20 },
    () => main.main(),
  ) catch tasks.StopReport(stop) {
    io.report(102, "{stop}")
  }
}

test "show doesn't hold all of a deeply indented tree's text in memory" with scenarios {
  trees = "tree t \{{"sequence \{".repeat(3000)}{"}".repeat(3001)}"
  with_files([("a.bt", trees)], program: main_in_little_memory, () => {
    result = run_command("show a.bt")
    expect (result.exit_code, result.stderr) == (0, "")
    expect result.stdout.count("\n") == 3001
  })
}

// Each of these has 3,000 statements, which are printed as 9 MB or more.
fn sprawling_trees() -> List<Text> {
  chain = List.filled_by(3000, at => "tree t{at} \{ use t{at + 1} }").join("\n")
  [
    "tree t \{ {"choice \{ otherwise \{".repeat(1500)} {"}".repeat(3000)} }",
    "{chain} tree t3000 \{ }",
    "fact on  tree t \{ wait until not on {"or on ".repeat(1000)} {`sequence { } `.repeat(2999)} }",
  ]
}

test "no listing takes memory for its indents or its padding" with scenarios {
  trees = each(sprawling_trees())
  (command, line_count) = each(("show", 3001), ("run -t t --summary", 3003), ("run -t t", 6006))
  with_files([("a.bt", trees), ("t", "step")], program: main_in_little_memory, () => {
    result = run_command("{command} a.bt")
    expect (result.exit_code, result.stderr, result.stdout.count("\n")) == (0, "", line_count)
  })
}

// Each tree uses the one before it twice. `t18` has 786,431 lines, and `t19` has 1,572,863.
fn doubling_trees(count: Size) -> Text {
  doubled = List.filled_by(count, at => "tree t{at + 1} \{ use t{at} use t{at} }\n")
  "action go\ntree t0 \{ do go }\n{doubled.join("")}"
}

test "every command refuses a tree that's too large, without expanding it" with scenarios {
  command = each("check", "show", "show --tree t0", "run -t t", "run -t t --tree t0")
  trees = doubling_trees(each(30, 70))
  with_files([("f.bt", trees), ("t", "step")], program: main_in_little_memory, () => {
    expect run_command("{command} f.bt") == CommandResult {
      exit_code: 1,
      stderr: "f.bt:21:6: `t19` expands to more than 1,000,000 lines\n",
    }
  })
}
