// These tests run the real main on a simulated machine.
import tasks
import server/scenarios { CommandResult, run_command, write_file }
import ./end_to_end/machine {
  File, called_off, common, cover, drive, example_trees, expect_run, six_steps, sweeper,
  usage_error, walker, with_files,
}
import ./mistakes
import ./model
import ./written { Project }

test "check accepts the examples, in either order" with scenarios {
  with_files(example_trees, () => {
    for files in ["common.bt cover.bt", "cover.bt common.bt"] {
      expect run_command("check {files}")
        == CommandResult { stdout: "No mistakes in 2 trees, 5 actions and 5 facts.\n" }
    }
  })
}

test "check lists every mistake, and exits with 1" with scenarios {
  with_files(example_trees, () => {
    write_file("bad.bt", "tree slip \{\n  use return_ball(umpire)\n  do sledge\n}")
    expect run_command("check common.bt bad.bt") == CommandResult {
      exit_code: 1,
      stderr: """
        bad.bt:2:19: `umpire` isn't a value of End, which has keeper, bowler
        bad.bt:3:6: `sledge` isn't declared as an action

        """,
    }
  })
}

test "the message for a wrong value doesn't list all of a large kind" with scenarios {
  values = List.filled_by(51, at => "v{at}")
  trees = "kind K = {values.join(" | ")}\naction go(k: K)\ntree t \{ do go(z) }\n"
  with_files([("f.bt", trees)], () => {
    expect run_command("check f.bt") == CommandResult {
      exit_code: 1,
      stderr: "f.bt:3:16: `z` isn't a value of K, which has {values[..50].join(", ")} and 1 more\n",
    }
  })
}

test "a wrong command line or an unreadable file exits with 2" with scenarios {
  with_files(example_trees, () => {
    expect run_command("check x")
      == CommandResult { exit_code: 2, stderr: "fielder: \"x\": no such file or folder\n" }
    write_file("binary.bt", [u8(255)])
    expect run_command("check binary.bt").exit_code == 2
    expect run_command("check").exit_code == 2
  })
}

test "show prints the tree that's asked for, with its arguments" with scenarios {
  with_files(example_trees, () => {
    expect run_command("show common.bt --tree 'return_ball(bowler)'") == CommandResult {
      stdout: """
        common.bt:16  tree return_ball(bowler)
        common.bt:17    do pick_up
        common.bt:18    wait until gloves_ready(bowler)
        common.bt:19    do throw(bowler)

        """,
    }

    expect run_command("show common.bt cover.bt").stdout.starts_with("cover.bt:1    tree cover\n")
  })
}

test "show doesn't guess which tree is meant" with scenarios {
  with_files(example_trees, () => {
    write_file("slip.bt", `tree slip { do dive }`)
    expect run_command("show common.bt cover.bt slip.bt")
      == usage_error("choose a tree with --tree, such as one of cover, slip")
    expect run_command("show common.bt")
      == usage_error("there's no top-level tree without parameters, so name one with --tree")
    expect run_command("show common.bt --tree return_ball")
      == usage_error("--tree: `return_ball` takes 1 argument, but is given 0")
    expect run_command("show common.bt --tree dive")
      == usage_error("--tree: `dive` is an action, not a tree")
    expect run_command("show common.bt slip.bt --tree 'slip x'")
      == usage_error("--tree: expected nothing more, but found `x`")
  })
}

const dive_chase_or_walk = `
  tree slip {
    interruptible choice {
      when catch_on { do dive }
      when ball_coming { do chase }
      otherwise { do walk_in }
    }
  }
  `

test "run prints the active path and what happened, for each step" with scenarios {
  with_files(example_trees, () => {
    write_file("slip.bt", dive_chase_or_walk)
    write_file(
      "t",
      `step  step "Edged" catch_on is true  step walk_in succeeds  step dive succeeds`,
    )
    expect run_command("run common.bt slip.bt -t t") == CommandResult {
      stdout: """
        Step 1
          Fielder: walk_in started
        > slip.bt:1  tree slip               started
        > slip.bt:2    interruptible choice  started
          slip.bt:3      when catch_on       condition is false
          slip.bt:3        do dive
          slip.bt:4      when ball_coming    condition is false
          slip.bt:4        do chase
        > slip.bt:5      otherwise           started
        > slip.bt:5        do walk_in        started

        Step 2: Edged
          Given: catch_on is true
          Fielder: walk_in canceled, dive started
        > slip.bt:1  tree slip
        > slip.bt:2    interruptible choice
        > slip.bt:3      when catch_on       started
        > slip.bt:3        do dive           started
          slip.bt:4      when ball_coming
          slip.bt:4        do chase
          slip.bt:5      otherwise           interrupted
          slip.bt:5        do walk_in        canceled

        Step 3
          Ignored, as it wasn't running: walk_in succeeds
        > slip.bt:1  tree slip
        > slip.bt:2    interruptible choice
        > slip.bt:3      when catch_on
        > slip.bt:3        do dive           still running
          slip.bt:4      when ball_coming
          slip.bt:4        do chase
          slip.bt:5      otherwise
          slip.bt:5        do walk_in

        Step 4
          Given: dive succeeds
          Fielder: dive succeeded
          slip.bt:1  tree slip               succeeded
          slip.bt:2    interruptible choice  succeeded
          slip.bt:3      when catch_on       succeeded
          slip.bt:3        do dive           succeeded
          slip.bt:4      when ball_coming
          slip.bt:4        do chase
          slip.bt:5      otherwise
          slip.bt:5        do walk_in

        Summary of 4 steps
          slip.bt:1  tree slip               1-4 succeeded
          slip.bt:2    interruptible choice  1-4 succeeded
          slip.bt:3      when catch_on       2-4 succeeded
          slip.bt:3        do dive           2-4 succeeded
        ! slip.bt:4      when ball_coming    unvisited
        ! slip.bt:4        do chase          unvisited
          slip.bt:5      otherwise           1-2 interrupted
          slip.bt:5        do walk_in        1-2 canceled
        Unvisited: 2 of 8 lines

        """,
    }
  })
}

test "a mistake late in a timeline stops the run before its first step" with scenarios {
  with_files(example_trees, () => {
    write_file("t", "step\nstep\n  throw(umpire) fails")
    expect run_command("run common.bt cover.bt -t t") == CommandResult {
      exit_code: 1,
      stderr: "t:3:9: `umpire` isn't a value of End, which has keeper, bowler\n",
    }
  })
}

test "a step's title can't control the terminal" with scenarios {
  with_files(example_trees, () => {
    write_file("t", "step \"\u{1b}[2J\"")
    expect run_command("run common.bt cover.bt -t t").stdout.starts_with("Step 1: \u{fffd}[2J\n")
  })
}

test "a `#` directly after a title is refused, and doesn't hide the rest of its line"
    with scenarios {
  (title, column) = each((`"Ball "#2" is hit"`, 13), (`"Ball \"#2\" is hit"`, 14))
  message = "a title can't hold a quote, and a comment needs a space before it here"
  with_files(example_trees, () => {
    write_file("t", "step {title} ball_coming is true\n")
    expect run_command("run common.bt cover.bt -t t")
      == CommandResult { exit_code: 1, stderr: "t:1:{column}: {message}\n" }
  })
}

test "a comment ends with its line, even where lines end with just a CR" with scenarios {
  with_files(example_trees, () => {
    write_file("bad.bt", "# First slip\rtree slip \{\r  do sledge\r}")
    expect run_command("check bad.bt") == CommandResult {
      exit_code: 1,
      stderr: "bad.bt:3:6: `sledge` isn't declared as an action\n",
    }

    write_file("t", "step  # The bowler runs in.\rstep\r  catch_on is true\r")
    expect run_command("run common.bt cover.bt -t t").stdout
      .contains("Step 2\n  Given: catch_on is true\n  Fielder: walk_in canceled, dive started\n")
  })
}

test "the summary tells the uses of a shared tree apart" with scenarios {
  with_files(example_trees, () => {
    write_file("t", drive)
    expect run_command("run common.bt cover.bt -t t --summary") == CommandResult {
      stdout: """
        Summary of 8 steps
          cover.bt:1    tree cover                                   1-8 succeeded
          cover.bt:2      interruptible choice                       1-8 succeeded
          cover.bt:3        when catch_on                            3-4 failed
          cover.bt:3          do dive                                3-4 failed
          cover.bt:4        when ball_coming and not called_off      2-3 interrupted, 4-8 succeeded
          cover.bt:5          do chase                               2-3 canceled, 4-5 succeeded
          cover.bt:6          choice                                 5-8 succeeded
        ! cover.bt:7            when batter_short(bowler)            unvisited
        ! cover.bt:7              use return_ball(bowler)            unvisited
        ! common.bt:17              do pick_up                       unvisited
        ! common.bt:18              wait until gloves_ready(bowler)  unvisited
        ! common.bt:19              do throw(bowler)                 unvisited
          cover.bt:8            otherwise                            5-8 succeeded
          cover.bt:8              use return_ball(keeper)            5-8 succeeded
          common.bt:17              do pick_up                       5-6 succeeded
          common.bt:18              wait until gloves_ready(keeper)  6-7 succeeded
          common.bt:19              do throw(keeper)                 7-8 succeeded
          cover.bt:11       otherwise                                1-2 interrupted
          cover.bt:11         do walk_in                             1-2 canceled
        Unvisited: 5 of 19 lines

        """,
    }
  })
}

test "the summary shows what's still running when the timeline ends" with scenarios {
  with_files(example_trees, () => {
    write_file("t", "step step")
    expect run_command("run common.bt cover.bt -t t --summary").stdout
      .contains(" 1-2 still running\nUnvisited: 15 of 19 lines\n")
  })
}

const readme: [u8] = embed "../README.md"

test "the README's examples of giving up and of --steps run as shown" with scenarios {
  files = [
    ("examples/common.bt", common),
    ("examples/sweeper.bt", sweeper),
    ("examples/called_off.timeline", called_off),
  ]
  option = each("--summary", "--steps 6")
  command =
    "run examples/common.bt examples/sweeper.bt --timeline examples/called_off.timeline {option}"
  with_files(files, () => {
    result = run_command(command)
    expect (result.exit_code, result.stderr) == (0, "")
    expect readme.contains(sweeper)
    expect readme.contains("out/fielder {command}\n\n```\n{result.stdout}```\n")
  })
}

// No file exists here, so trying to read one would give another message.
test "an option with a value can't be repeated, in any spelling" with scenarios {
  cases: List<(Str, Str, List<Str>)> = [
    ("run f.bt", "--timeline", ["-t a", "-ta", "--timeline b", "--timeline=b"]),
    ("run f.bt -t a", "--steps", ["--steps 2", "--steps=3", "--steps x"]),
    ("run f.bt -t a", "--tree", ["--tree nope", "--tree=t"]),
    ("show f.bt", "--tree", ["--tree t", "--tree="]),
  ]
  with_files([], () => {
    for (command, option, spellings) in cases {
      for first in spellings {
        for second in spellings {
          expect run_command("{command} {first} {second}")
            == usage_error("{option} was given twice (see --help)")
        }
      }
    }
  })
}

test "--summary has no value to lose, so it can be repeated" with scenarios {
  with_files([("f.bt", walker), ("t", six_steps)], () => {
    expect run_command("run f.bt -t t --summary --summary")
      == CommandResult { stdout: run_command("run f.bt -t t --summary").stdout }
  })
}

const thrower = `
  kind End = keeper | bowler
  fact ball_coming
  action dive
  action throw(end: End)
  tree t {
    do throw(keeper)
  }
  `

test "the summary tells of an outcome that was ignored in a step that isn't shown" with scenarios {
  expect_run(
    thrower,
    "step  step throw(bowler) succeeds  step",
    "--summary",
    """
      Summary of 3 steps
        Ignored in steps not shown: 1 outcome, first in step 2: throw(bowler) succeeds
        f.bt:5  tree t              1-3 still running
        f.bt:6    do throw(keeper)  1-3 still running
      Unvisited: 0 of 2 lines

      """,
  )
}

test "ignored outcomes are counted on both sides of a range, and in it too with --summary"
    with scenarios {
  steps = `
    step "Ball #1" # the throw has not started yet
      throw(keeper) fails
      dive succeeds
    step "Ball #2" ball_coming is true# a comment
      throw(bowler) succeeds
    step
      throw(keeper) succeeds
      dive fails
    `
  expect_run(
    thrower,
    steps,
    "--steps 2",
    """
      Step 2: Ball #2
        Given: ball_coming is true
        Ignored, as it wasn't running: throw(bowler) succeeds
      > f.bt:5  tree t
      > f.bt:6    do throw(keeper)  still running

      Summary of step 2
        Ignored in steps not shown: 3 outcomes, first in step 1: throw(keeper) fails
        f.bt:5  tree t              1-3 succeeded
        f.bt:6    do throw(keeper)  1-3 succeeded
      Unvisited: 0 of 2 lines

      """,
  )

  expect_run(
    thrower,
    steps,
    "--summary --steps 2",
    """
      Summary of step 2
        Ignored in steps not shown: 4 outcomes, first in step 1: throw(keeper) fails
        f.bt:5  tree t              1-3 succeeded
        f.bt:6    do throw(keeper)  1-3 succeeded
      Unvisited: 0 of 2 lines

      """,
  )
}

test "the count of ignored outcomes has commas, and the step's number doesn't" with scenarios {
  expect_run(
    thrower,
    "step ".repeat(1000) + "step dive fails ".repeat(1200),
    "--summary",
    """
      Summary of 2,200 steps
        Ignored in steps not shown: 1,200 outcomes, first in step 1001: dive fails
        f.bt:5  tree t              1-2200 still running
        f.bt:6    do throw(keeper)  1-2200 still running
      Unvisited: 0 of 2 lines

      """,
  )
}

fn files_of(project: Project) -> List<File> {
  project.pages.map(page => (page.name[..], page.text.bytes))
}

test "all that's printed for random trees and timelines matches a plain model" (seed: u64)
    with scenarios {
  project = written.project(seed)
  printed = model.printed(project.scenario)
  with_files(files_of(project), () => {
    expect run_command("show {project.arguments}") == CommandResult { stdout: printed.show }
    expect run_command("run {project.arguments} -t t") == CommandResult { stdout: printed.run }
    expect run_command("run {project.arguments} -t t --summary")
      == CommandResult { stdout: printed.summary }
  })
}

// It begins within the timeline, and may end after it.
fn drawn_range(project: Project, start: u8, length: u8) -> (Int, Int) {
  step_count = project.scenario.steps.size
  first = 1 + Int(start) % step_count
  (first, first + Int(length) % step_count)
}

test "all that's printed for a random range of steps matches the plain model" (
  seed: u64,
  start: u8,
  length: u8,
) with scenarios {
  project = written.project(seed)
  (first, last) = drawn_range(project, start, length)
  printed = model.printed(project.scenario, (first, last))
  with_files(files_of(project), () => {
    command = "run {project.arguments} -t t --steps {first}-{last}"
    expect run_command(command) == CommandResult { stdout: printed.run }
    expect run_command("{command} --summary") == CommandResult { stdout: printed.summary }
  })
}

// Adds up the ignored outcomes that the steps list, and those that the summary counts.
fn ignored_count(printed: Str) -> Int {
  printed.lines().sum(line => {
    if line.strip_prefix("  Ignored, as it wasn't running: ") is some(listed) {
      return listed.count(" succeeds") + listed.count(" fails")
    }

    counted = line.strip_prefix("  Ignored in steps not shown: ") else return 0
    counted.cut(' ').0.replace(",", "").to_int() else panic("there's no count in {line}")
  })
}

test "whichever steps are printed, each ignored outcome is listed or counted, and never both" (
  seed: u64,
  start: u8,
  length: u8,
) with scenarios {
  project = written.project(seed)
  (first, last) = drawn_range(project, start, length)
  with_files(files_of(project), () => {
    command = "run {project.arguments} -t t"
    total = ignored_count(run_command(command).stdout)
    for options in ["--summary", "--steps {first}-{last}", "--summary --steps {first}-{last}"] {
      expect ignored_count(run_command("{command} {options}").stdout) == total
    }
  })
}

test "one wrong name or argument, anywhere, is refused there before anything runs" (seed: u64)
    with scenarios {
  project = written.project(seed)
  with_files(files_of(project), () => {
    for page in project.pages {
      for mistake in mistakes.drawn_in(page, project.scenario, seed) {
        write_file(page.name, mistake.text)
        refusal = CommandResult { exit_code: 1, stderr: "{mistake.report}\n" }
        expect run_command("run {project.arguments} -t t") == refusal
        if page.name == "t" { continue }
        expect run_command("show {project.arguments}") == refusal
        expect run_command("check a.bt other.bt") == refusal
      }

      write_file(page.name, page.text)
    }
  })
}

// Turns "a.bt:3:14: message" into "a.bt:3: message".
fn without_column(report: Str) -> Text {
  (place, message) = report.cut_text(": ")
  "{place.cut_last(':').0}: {message else ""}"
}

test "one more use, anywhere, is refused just if a tree then uses itself" (seed: u64)
    with scenarios {
  project = written.project(seed)
  with_files(files_of(project), () => {
    for page in project.pages {
      for extra in mistakes.extra_uses(page, project.scenario, seed) {
        write_file(page.name, extra.text)
        result = run_command("check a.bt other.bt")
        if extra.reports.is_empty() {
          expect result
            == CommandResult { stdout: "No mistakes in 4 trees, 4 actions and 4 facts.\n" }
        } else {
          expect result.exit_code == 1 and result.stdout == ""
          expect extra.reports.has(without_column(result.stderr))
          expect run_command("run {project.arguments} -t t") == result
        }
      }

      write_file(page.name, page.text)
    }
  })
}

table Input | name: Str   | original: [u8] {
  common    | "common.bt" | common
  cover     | "cover.bt"  | cover
  timeline  | "t"         | drive
}

// Changes one byte of a file, or cuts the file off there.
test "damaged input is run or refused with a message" (
  input: Input,
  position: u16,
  new_byte: Ascii?,
) with scenarios {
  var damaged = copy input.original
  at = Int(position) % damaged.size
  if new_byte is some(byte) { damaged[at] = byte } else { damaged.truncate(at) }
  with_files(example_trees, () => {
    write_file("t", drive)
    write_file(input.name, damaged)
    result = run_command("run common.bt cover.bt -t t --tree cover")
    match result.exit_code {
      0 => expect result.stdout.contains("\nUnvisited: ") and result.stderr == ""
      1 => expect result.stdout == "" and result.stderr != ""
      else => expect result == usage_error("--tree: `cover` isn't declared as a tree")
    }
  })
}

fn main_in_little_memory() -> u8 {
  tasks.isolated(
    limits: tasks.Limits { memory: 4 << 20 },
    () => main(),
  ) catch tasks.StopReport(stop) {
    io.report(102, "{stop}")
  }
}

test "show doesn't hold all of a deeply indented tree's text in memory" with scenarios {
  trees = "tree t \{{"sequence \{".repeat(3000)}{"}".repeat(3001)}"
  with_files([("a.bt", trees)], program: main_in_little_memory, () => {
    result = run_command("show a.bt")
    expect (result.exit_code, result.stderr) == (0, "")
    expect result.stdout.count("\n") == 3001
  })
}

// Each of these has 3,000 statements, which are printed as 9 MB or more.
fn sprawling_trees() -> List<Text> {
  chain = List.filled_by(3000, at => "tree t{at} \{ use t{at + 1} }").join("\n")
  [
    "tree t \{ {"choice \{ otherwise \{".repeat(1500)} {"}".repeat(3000)} }",
    "{chain} tree t3000 \{ }",
    "fact on  tree t \{ wait until not on {"or on ".repeat(1000)} {`sequence { } `.repeat(2999)} }",
  ]
}

test "no listing takes memory for its indents or its padding" with scenarios {
  trees = each(sprawling_trees())
  (command, line_count) = each(("show", 3001), ("run -t t --summary", 3003), ("run -t t", 6006))
  with_files([("a.bt", trees), ("t", "step")], program: main_in_little_memory, () => {
    result = run_command("{command} a.bt")
    expect (result.exit_code, result.stderr, result.stdout.count("\n")) == (0, "", line_count)
  })
}

// Each tree uses the one before it twice. `t18` has 786,431 lines, and `t19` has 1,572,863.
fn doubling_trees(count: Size) -> Text {
  doubled = List.filled_by(count, at => "tree t{at + 1} \{ use t{at} use t{at} }\n")
  "action go\ntree t0 \{ do go }\n{doubled.join("")}"
}

test "every command refuses a tree that's too large, without expanding it" with scenarios {
  command = each("check", "show", "show --tree t0", "run -t t", "run -t t --tree t0")
  trees = doubling_trees(each(30, 70))
  with_files([("f.bt", trees), ("t", "step")], program: main_in_little_memory, () => {
    expect run_command("{command} f.bt") == CommandResult {
      exit_code: 1,
      stderr: "f.bt:21:6: `t19` expands to more than 1,000,000 lines\n",
    }
  })
}
