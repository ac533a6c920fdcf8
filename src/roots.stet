// Reads `--tree`, and chooses the tree that `show` prints or `run` follows.
import ./library { Library, has_known_kinds, is_right_call }
import ./source { Source }
import ./tokens { Call, Tokens }

// Why the tree to follow couldn't be chosen.
pub data NoRoot { message: Text }

// Returns the tree that's asked for, as in "return_ball(keeper)", or else the only one that has no
// parameters and that no other tree uses.
pub fn choose(library: Library, asked_for: Str?) -> Call {
  // However it's chosen, it's a declared tree with the right arguments.
  claim if succeeds and has_known_kinds(library.declarations) {
    is_right_call(library.declarations, result, :tree, [])
  }

  // A wrong --tree is refused, and no other tree is put in its place.
  claim if succeeds and asked_for is some(text) { parse_option(_, text) returned result }

  if asked_for is some(text) {
    return parse_option(library, text) catch problem {
      fail NoRoot { message: "--tree: {problem.message}" }
    }
  }

  used = Set.of(library.tree_uses().map(((_, name)) => name))
  candidates = library.declarations.values().filter(one => {
    one.meaning is :tree(_) and one.parameters.is_empty() and not used.has(one.name.text)
  })

  if candidates is [only] { return Call { name: only.name, arguments: [] } }
  if candidates.is_empty() {
    fail NoRoot { message: "there's no top-level tree without parameters, so name one with --tree" }
  }

  names = candidates.map(one => one.name.text).join(", ")
  fail NoRoot { message: "choose a tree with --tree, such as one of {names}" }
}

fn parse_option(library: Library, text: Str) -> Call {
  claim if succeeds and has_known_kinds(library.declarations) {
    is_right_call(library.declarations, result, :tree, [])
  }

  option = Source { name: "--tree", text }
  var input = Tokens.new(option)
  call = input.call("a tree")
  if not input.is_at_end() { fail input.expected("nothing more") }
  if library.check_call(call, :tree).first() is some(problem) { fail problem }
  call
}
