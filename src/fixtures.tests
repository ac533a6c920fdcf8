// Helpers that several modules' tests share.
import ./expand
import ./library { Library }
import ./roots
import ./source { Refusal, Source }
import ./tree { Tree }

const vocabulary = """
  kind End = keeper | bowler  kind Pace = jog | sprint
  fact catch_on  fact ball_coming  fact ready(end: End)
  action dive  action chase  action pick_up  action walk_in  action throw(end: End)
  action relay(from: End, to: End)
  """

pub fn library_of(trees: Str) -> Library {
  library.load([
    Source { name: "common.bt", text: vocabulary },
    Source { name: "a.bt", text: trees },
  ])
}

pub fn tree_of(trees: Str) -> Tree {
  loaded = library_of(trees)
  expand.expand(loaded, roots.choose(loaded, none))
}

// Lists the mistakes for which `read_input` refuses its input, as the command prints them.
pub fn mistakes_from<T>(read_input: fn() -> T fails Refusal) -> List<Text> {
  _ = read_input() catch refusal { return refusal.problems.map(problem => problem.describe()) }
  []
}
