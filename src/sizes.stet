// Counts the lines that each tree would expand to, without expanding it.
import ./source { Refusal }
import ./syntax { Declaration, Statement }

const max_lines = 1_000_000

// Maps a tree's name to how many lines `show` prints for it.
pub type LineCounts = Map<Text, Int>

// Fails if any tree is too large. `order` has each tree's name after those of the trees it uses.
pub fn count_lines(declarations: Map<Text, Declaration>, order: [Text]) -> LineCounts {
  claim if succeeds {
    are_right(result, declarations) and has_every_tree(result, declarations)
  }

  // A tree that's too large is left out, so no count grows with the size of the expansion.
  var counts = LineCounts()
  for name in order {
    invariant are_right(counts, declarations)

    count = lines_of(declarations[name], counts) else continue
    spec before = counts
    if count <= max_lines { counts[name] = count }
    prove every other, known in before { counts.get(other) == known }
    prove every other, known in counts { is_count_of(known, declarations[other], counts) } by {
      count_stays(known, declarations[other], before, counts)
    }
  }

  too_large = declarations.keys()
    .filter(name => declarations[name].meaning is :tree(_) and not counts.has(name))
  if too_large.is_empty() { return counts }

  innermost = too_large.filter(name => lines_of(declarations[name], counts) is not none)
  complaint = "expands to more than {max_lines.with_commas()} lines"
  fail Refusal { problems: innermost.map(name => declarations[name].name.problem(complaint)) }
}

// Returns none if this isn't a tree, or uses one that has no count.
fn lines_of(declaration: Declaration, counts: LineCounts) -> Int? {
  claim if result is some(count) { is_count_of(count, declaration, counts) }

  :tree(body) = declaration.meaning else return none
  var total = 1
  for statement in body {
    total += if statement.form is :use(call) { try counts.get(call.name.text) } else { 1 }
  }

  total
}

pub spec fn has_every_tree(counts: LineCounts, declarations: Map<Text, Declaration>) -> Bool {
  every name, declaration in declarations {
    if declaration.meaning is :tree(_) { counts.has(name) }
  }
}

pub spec fn are_right(counts: LineCounts, declarations: Map<Text, Declaration>) -> Bool {
  every name, count in counts {
    count <= max_lines
      and declarations.get(name) is some(declaration)
      and is_count_of(count, declaration, counts)
  }
}

// A tree has a line for its heading, and those of its statements.
spec fn is_count_of(count: Int, declaration: Declaration, counts: LineCounts) -> Bool {
  declaration.meaning is :tree(body)
    and (every statement in body { is_counted(statement, counts) })
    and count == 1 + body.sum(statement => lines_for(statement, counts))
}

pub spec fn is_counted(statement: Statement, counts: LineCounts) -> Bool {
  if statement.form is :use(call) { counts.has(call.name.text) }
}

// A `use` is printed in place of its tree's heading.
pub spec fn lines_for(statement: Statement, counts: LineCounts) -> Int {
  if statement.form is :use(call) { counts.get(call.name.text) else 0 } else { 1 }
}

// Counting more trees doesn't change the count of one whose uses were all counted already.
proof fn count_stays(count: Int, declaration: Declaration, before: LineCounts, after: LineCounts) {
  require is_count_of(count, declaration, before)
  require every name, known in before { after.get(name) == known }
  claim is_count_of(count, declaration, after)
}
