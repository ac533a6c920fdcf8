// The command line, files and exit codes. No other module uses a port.
import cli
import io
import printf
import ./engine { Fielder }
import ./expand
import ./history { History }
import ./ignored { Tally }
import ./library { Library }
import ./report { Listing }
import ./roots { NoRoot }
import ./source { Refusal, Source }
import ./step_range { PastTheEnd, StepRange }
import ./timeline

// Checks cricket fielders' behavior trees, and shows what they do in a scenario.
type Command =
  | check(files: TreeFiles)       // check names and arguments
  | show(files: TreeFiles, Show)  // print a tree with its shared trees expanded
  | run(files: TreeFiles, Run)    // follow a timeline, and print the tree at each step

data Show {
  tree: Text?,  // the tree to print, if there are several, with any arguments
}

data Run {
  timeline: cli.File,  // the facts and action outcomes of each step
  tree: Text?,         // the tree to follow, if there are several, with any arguments
  summary: Bool,       // print only the summary
  steps: StepRange?,   // print and summarize only steps A to B, or only step A
}

type TreeFiles = List<cli.File> where it.size > 0

Command is cli.Cli
Show is cli.Cli { tree as "--tree NAME" }

Run is cli.Cli {
  timeline as "-t --timeline FILE", tree as "--tree NAME", steps as "--steps A-B"
}

const mistake_in_input: u8 = 1
const cannot_run: u8 = 2

fn read_source(file: cli.File) -> Source {
  Source { name: printf.replace_control_chars(file.text()), text: io.read_text(file.path()) }
}

fn load(files: [cli.File]) -> Library { library.load(files.map(file => read_source(file))) }

fn check(files: [cli.File]) {
  loaded = load(files)
  trees = loaded.count(:tree).with_noun("tree", "trees")
  actions = loaded.count(:action).with_noun("action", "actions")
  facts = loaded.count(:fact).with_noun("fact", "facts")
  io.with_stdout(print => print("No mistakes in {trees}, {actions} and {facts}.\n"))
}

fn show(files: [cli.File], options: Show) {
  loaded = load(files)
  tree = expand.expand(loaded, roots.choose(loaded, options.tree))
  io.with_stdout(print => Listing.of(tree).print_plain(print))
}

// A step that's printed lists its own ignored outcomes, and the summary counts those of any other.
fn is_printed(step_number: Int, range: StepRange?, is_summary_only: Bool) -> Bool {
  if is_summary_only { return false }
  range?.has(step_number) else true
}

fn run(files: [cli.File], options: Run) {
  loaded = load(files)
  root = roots.choose(loaded, options.tree)
  steps = timeline.parse(read_source(options.timeline), loaded)
  range = options.steps?.fitted_to(steps.size)
  tree = expand.expand(loaded, root)
  listing = Listing.of(tree)
  var fielder = Fielder.new(), history = History.new(tree.nodes.size), not_shown = Tally.new()
  io.with_stdout(print => {
    for at, step in steps {
      number = at + 1
      events = fielder.take_step(tree, step)
      history.record(events)
      if is_printed(number, range, is_summary_only: options.summary) {
        print(report.step_heading(tree, number, step, events))
        listing.print_step(tree, events, fielder, print)
        print("\n")
      } else {
        not_shown.add_step(tree, number, step, events)
      }
    }

    listing.print_summary(history, range, not_shown, print)
  })
}

fn perform(command: Command) {
  match command {
    :check(files) => check(files)
    :show(files, options) => show(files, options)
    :run(files, options) => run(files, options)
  }
}

pub fn main() -> u8 {
  command = cli.read<Command>("fielder", reject_repeats: true) catch e { return cli.report(e) }
  perform(command) catch failure {
    return match failure {
      Refusal(refusal) => {
        for problem in refusal.problems { io.print_error(problem.describe()) }
        mistake_in_input
      }
      NoRoot(e) => {
        io.print_error("fielder: {e.message}")
        cannot_run
      }
      PastTheEnd(e) => {
        io.print_error("fielder: --steps: the timeline ends at step {e.step_count}")
        cannot_run
      }
      io.Error(e) => io.report(cannot_run, "fielder: {e}")
    }
  }

  0
}
