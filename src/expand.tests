import ./fixtures { tree_of }

fn outline(trees: Str) -> List<Text> {
  tree_of(trees).nodes.map(node => " ".repeat(node.line.depth) + node.line.label)
}

test "each use gets its own copy, with its own arguments" {
  trees = `
    tree both { use send(keeper)  use send(bowler) }
    tree send(to: End) { wait until not ready(to)  do throw(to) }
    `
  expect outline(trees) == [
    "tree both",
    " use send(keeper)",
    "  wait until not ready(keeper)",
    "  do throw(keeper)",
    " use send(bowler)",
    "  wait until not ready(bowler)",
    "  do throw(bowler)",
  ]
}

test "arguments are passed on by position, whatever they're named" {
  trees = `
    tree top { use outer(keeper, bowler) }
    tree outer(a: End, b: End) { use inner(b, a)  do relay(a, b) }
    tree inner(a: End, b: End) { do relay(a, b) }
    `
  expect outline(trees)[2..]
    == ["  use inner(bowler, keeper)", "   do relay(bowler, keeper)", "  do relay(keeper, bowler)"]
}

test "nodes are linked to their parents and their ends" {
  nodes = tree_of(`tree t { choice { sequence { do dive } do chase } do walk_in }`).nodes
  expect nodes.map(node => node.parent) == [none, 0, 1, 2, 1, 0]
  expect nodes.map(node => node.end) == [6, 5, 4, 4, 5, 6]
}
