import random
import ./fixtures { mistakes_from }
import ./library
import ./source { Source }

// The files are named 0.bt, 1.bt and so on.
fn file_mistakes(texts: [Text]) -> List<Text> {
  sources = List.filled_by(texts.size, at => Source { name: "{at}.bt", text: texts[at] })
  mistakes_from(() => library.load(sources))
}

// Declares `d1` to `d6`, which have 10 to 1,000,000 lines.
fn powers_of_ten() -> Text {
  var text = "action go\n", body = " do go".repeat(9)
  for power in 1..=6 {
    text += "tree d{power} \{{body} }\n"
    body = " use d{power}".repeat(9) + body
  }

  text
}

fn too_large(place: Str, name: Str) -> Text {
  "{place}: `{name}` expands to more than 1,000,000 lines"
}

test "a tree may have exactly 1,000,000 lines, and no more" {
  expect file_mistakes([powers_of_ten()]).is_empty()
  expect file_mistakes([powers_of_ten() + `tree over { use d6 }`])
    == [too_large("0.bt:8:6", "over")]
}

test "a tree is too large even if it has parameters, or its use could never run" {
  trees = `tree over(x: K) { choice { when on and not on { use d6 } } }  kind K = k  fact on`
  expect file_mistakes([powers_of_ten(), trees]) == [too_large("1.bt:1:6", "over")]
}

test "sizes are only reported when there's no other mistake" {
  (other, report) = each(
    (`tree a { do sledge }`, "2.bt:1:13: `sledge` isn't declared as an action"),
    (`tree a { use go }`, "2.bt:1:14: `go` is an action, not a tree"),
    (`tree a { use a }`, "2.bt:1:6: `a` uses itself: a -> a"),
    (`tree over { }`, "2.bt:1:6: `over` is already declared at 1.bt:1"),
    (`tree a`, "2.bt:1:7: expected `\{`, but found the end of the file"),
  )
  expect file_mistakes([powers_of_ten(), `tree over { use d6 }`, other]) == [report]
}

type Drawn { name: Text, body: Text, lines: Int, uses_too_large: Bool }

test "just the trees that are too large, and use none that is, are reported in order" (seed: u64) {
  var rng = random.new(seed)
  var trees: List<Drawn> = [
    Drawn { name: "t0", body: "use d5", lines: 100_001, uses_too_large: false },
  ]
  for number in 1..12 {
    var tree = Drawn {
      name: "t{number}",
      body: "sequence \{ do go }",
      lines: 3,
      uses_too_large: false,
    }

    for _ in 0..rng.below(8) {
      used = trees[rng.below(trees.size)]
      tree.body += " use {used.name}"
      tree.lines += used.lines
      if used.lines > 1_000_000 { tree.uses_too_large = true }
    }

    trees.push(tree)
  }

  rng.shuffle(edit trees)
  var texts: List<Text> = ["", "", "", powers_of_ten()], expected = List<Text>()
  for at, tree in trees {
    texts[at / 4] += "tree {tree.name} \{ {tree.body} }\n"
    if tree.lines > 1_000_000 and not tree.uses_too_large {
      expected.push(too_large("{at / 4}.bt:{at % 4 + 1}:6", tree.name))
    }
  }

  expect file_mistakes(texts) == expected
}
