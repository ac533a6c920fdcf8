// A behavior tree with its shared trees expanded, as a flat list in the order that it's printed.
// A node is known by its position, so two uses of a shared tree have no node in common.
import ./conditions { Condition }
import ./source { Place }
import ./syntax { StepCount }

// A tree, a `use`, a `sequence` and an `otherwise` all run their children `in_order`. So does a
// `within`, and a `when` or an `only while`, once its condition lets it start.
pub type Role =
  | in_order
  | when(Condition<Text>)
  | only_while(Condition<Text>)
  | within(steps: StepCount)
  | choice
  | interruptible_choice
  | action(Text)
  | wait(Condition<Text>)

// `label` is the statement at `place`, with its arguments filled in. The root has depth 0.
pub data Line { role: Role, label: Text, place: Place, depth: Int }

// A node's descendants are the nodes after it and before `end`.
pub data Node { line: Line, parent: Int?, end: Int }

pub fn Node.is_leaf(self) -> Bool { @line.role is :action(_) | :wait(_) }

pub type Tree { pub readonly nodes: List<Node> }
  where nodes.size > 0,
    every at, node in nodes { not node.is_leaf() or node.end == at + 1 },
    every at, node in nodes {
      node.line.role is not :choice | :interruptible_choice or node.end > at + 1
    }
  claim is_nested(@nodes, @nodes.size)

// The nodes' ranges nest, and a node's parent is the innermost one that it's inside.
pub spec fn is_nested(nodes: [Node], size: Int) -> Bool {
  (every at, node in nodes { at < node.end <= size })
    and (every at, node in nodes {
      if node.parent is some(parent) { 0 <= parent < at < nodes[parent].end }
    })
    and (every outer in 0..nodes.size {
      every inner in outer + 1..nodes.size {
        if inner < nodes[outer].end {
          nodes[inner].end <= nodes[outer].end
            and nodes[inner].parent is some(parent)
            and outer <= parent
        }
      }
    })
}

// Links up an outline, in which a line's parent is the last line before it that's less deep.
pub fn Tree.of(lines: [Line]) -> Tree {
  claim holds_lines(result.nodes, lines)

  // Inside a node are all the deeper lines that directly follow it, and no others.
  claim follows_depths(result.nodes)

  var nodes = List<Node>(), parent: Int? = none
  for at, line in lines {
    invariant nodes.size == at and is_nested(nodes, lines.size)
    invariant is_innermost_open(nodes, lines.size, parent)
    invariant holds_lines(nodes, lines[..at]) and follows_depths(nodes)
    invariant parent == if at == 0 { none } else { at - 1 }

    while parent is some(open) and nodes[open].line.depth >= line.depth {
      invariant nodes.size == at and is_nested(nodes, lines.size)
      invariant is_innermost_open(nodes, lines.size, parent)
      invariant holds_lines(nodes, lines[..at]) and follows_depths(nodes)
      invariant every node in nodes {
        if node.end == at { line.depth <= node.line.depth }
      }

      nodes[open].end = at
      parent = nodes[open].parent
    }

    nodes.push(Node { line, parent, end: lines.size })
    parent = at
  }

  Tree { nodes }
}

spec fn holds_lines(nodes: [Node], lines: [Line]) -> Bool {
  nodes.size == lines.size and every at, node in nodes { identical(node.line, lines[at]) }
}

pub spec fn follows_depths(nodes: [Node]) -> Bool {
  every outer, node in nodes {
    every later in outer + 1..nodes.size {
      (if later < node.end { nodes[later].line.depth > node.line.depth })
        and (if later == node.end { nodes[later].line.depth <= node.line.depth })
    }
  }
}

// While a tree is built, a node reaches to the end until a later line closes it.
spec fn is_innermost_open(nodes: [Node], size: Int, innermost: Int?) -> Bool {
  (if innermost is some(open) { 0 <= open < nodes.size and nodes[open].end == size })
    and every at, node in nodes {
      node.end <= nodes.size or (node.end == size and innermost is some(open) and at <= open)
    }
}

// Lists a node and the blocks around it, from the inside out.
pub fn Tree.path_from(self, node: Int) -> List<Int> {
  require 0 <= node < @nodes.size
  claim every at in 0..@nodes.size { result.has(at) == (at <= node < @nodes[at].end) }

  var path: List<Int> = [node]
  while @nodes[path[path.size - 1]].parent is some(parent) {
    invariant every at in 0..@nodes.size {
      path.has(at) == (path[path.size - 1] <= at <= node < @nodes[at].end)
    }

    path.push(parent)
  }

  path
}
