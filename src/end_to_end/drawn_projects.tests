// The command on randomly drawn trees and timelines, with and without a planted mistake.
import server/scenarios { CommandResult, run_command, write_file }
import ../mistakes
import ../model
import ../written { Project }
import ./machine { File, with_files }

fn files_of(project: Project) -> List<File> {
  project.pages.map(page => (page.name[..], page.text.bytes))
}

test "all that's printed for random trees and timelines matches a plain model" (seed: u64)
    with scenarios {
  project = written.project(seed)
  printed = model.printed(project.scenario)
  with_files(files_of(project), () => {
    expect run_command("show {project.arguments}") == CommandResult { stdout: printed.show }
    expect run_command("run {project.arguments} -t t") == CommandResult { stdout: printed.run }
    expect run_command("run {project.arguments} -t t --summary")
      == CommandResult { stdout: printed.summary }
  })
}

// It begins within the timeline, and may end after it.
fn drawn_range(project: Project, start: u8, length: u8) -> (Int, Int) {
  step_count = project.scenario.steps.size
  first = 1 + Int(start) % step_count
  (first, first + Int(length) % step_count)
}

test "all that's printed for a random range of steps matches the plain model" (
  seed: u64,
  start: u8,
  length: u8,
) with scenarios {
  project = written.project(seed)
  (first, last) = drawn_range(project, start, length)
  printed = model.printed(project.scenario, (first, last))
  with_files(files_of(project), () => {
    command = "run {project.arguments} -t t --steps {first}-{last}"
    expect run_command(command) == CommandResult { stdout: printed.run }
    expect run_command("{command} --summary") == CommandResult { stdout: printed.summary }
  })
}

// Adds up the ignored outcomes that the steps list, and those that the summary counts.
fn ignored_count(printed: Str) -> Int {
  printed.lines().sum(line => {
    if line.strip_prefix("  Ignored, as it wasn't running: ") is some(listed) {
      return listed.count(" succeeds") + listed.count(" fails")
    }

    counted = line.strip_prefix("  Ignored in steps not shown: ") else return 0
    counted.cut(' ').0.replace(",", "").to_int() else panic("there's no count in {line}")
  })
}

test "whichever steps are printed, each ignored outcome is listed or counted, and never both" (
  seed: u64,
  start: u8,
  length: u8,
) with scenarios {
  project = written.project(seed)
  (first, last) = drawn_range(project, start, length)
  with_files(files_of(project), () => {
    command = "run {project.arguments} -t t"
    total = ignored_count(run_command(command).stdout)
    for options in ["--summary", "--steps {first}-{last}", "--summary --steps {first}-{last}"] {
      expect ignored_count(run_command("{command} {options}").stdout) == total
    }
  })
}

test "one wrong name or argument, anywhere, is refused there before anything runs" (seed: u64)
    with scenarios {
  project = written.project(seed)
  with_files(files_of(project), () => {
    for page in project.pages {
      for mistake in mistakes.drawn_in(page, project.scenario, seed) {
        write_file(page.name, mistake.text)
        refusal = CommandResult { exit_code: 1, stderr: "{mistake.report}\n" }
        expect run_command("run {project.arguments} -t t") == refusal
        if page.name == "t" { continue }
        expect run_command("show {project.arguments}") == refusal
        expect run_command("check a.bt other.bt") == refusal
      }

      write_file(page.name, page.text)
    }
  })
}

// Turns "a.bt:3:14: message" into "a.bt:3: message".
fn without_column(report: Str) -> Text {
  (place, message) = report.cut_text(": ")
  "{place.cut_last(':').0}: {message else ""}"
}

test "one more use, anywhere, is refused just if a tree then uses itself" (seed: u64)
    with scenarios {
  project = written.project(seed)
  with_files(files_of(project), () => {
    for page in project.pages {
      for extra in mistakes.extra_uses(page, project.scenario, seed) {
        write_file(page.name, extra.text)
        result = run_command("check a.bt other.bt")
        if extra.reports.is_empty() {
          expect result
            == CommandResult { stdout: "No mistakes in 4 trees, 4 actions and 4 facts.\n" }
        } else {
          expect result.exit_code == 1 and result.stdout == ""
          expect extra.reports.has(without_column(result.stderr))
          expect run_command("run {project.arguments} -t t") == result
        }
      }

      write_file(page.name, page.text)
    }
  })
}
