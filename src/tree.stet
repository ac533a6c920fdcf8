// A behavior tree with its shared trees expanded, as a flat list in the order that it's printed.
// A node is known by its position, so two uses of a shared tree have no node in common.
import ./conditions { Condition }
import ./source { Place }

// A tree, a `use`, a `sequence` and an `otherwise` all run their children `in_order`. So does a
// `when`, once its condition lets it start.
pub type Role =
  | in_order
  | when(Condition<Text>)
  | choice
  | interruptible_choice
  | action(Text)
  | wait(Condition<Text>)

// `label` is the statement at `place`, with its arguments filled in. The root has depth 0.
pub data Line { role: Role, label: Text, place: Place, depth: Int }

// A node's descendants are the nodes after it and before `end`.
pub data Node { line: Line, parent: Int?, end: Int }

pub type Tree { pub readonly nodes: List<Node> }

// Links up an outline, in which each line is at most one deeper than the line before.
pub fn Tree.of(take lines: List<Line>) -> Tree {
  size = lines.size
  var nodes = List<Node>(), open = List<Int>()
  for at, line in take lines {
    for closed in open.split_off(line.depth) { nodes[closed].end = at }
    nodes.push(Node { line, parent: open.last(), end: size })
    open.push(at)
  }

  Tree { nodes }
}

// Lists a node and the blocks around it, from the inside out.
pub fn Tree.path_from(self, node: Int) -> List<Int> {
  var path: List<Int> = [node]
  while @nodes[path[path.size - 1]].parent is some(parent) { path.push(parent) }
  path
}
