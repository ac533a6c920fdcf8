fn parsed(text: Str) -> List<Declaration> { parse(Source { name: "a.bt", text }) }

fn mistake_in(text: Str) -> Text {
  _ = parsed(text) catch problem { return problem.describe() }
  "no mistake"
}

test "each sort of declaration is read" {
  declarations = parsed("kind End = keeper | bowler  fact near  action throw(end: End, via: End)")
  expect declarations.map(one => one.name.text) == ["End", "near", "throw"]
  expect declarations[0].meaning is :kind(values) and values.names.size == 2
  expect declarations[1].meaning is :fact
  expect declarations[2].parameters.map(one => one.name.text) == ["end", "via"]
}

test "a body keeps its order, its nesting and its lines" {
  text = `
    tree cover {
      interruptible choice {
        when near { do dive  use recover }
        otherwise { }
      }
      wait until ready
    }
    `
  :tree(body) = parsed(text)[0].meaning else panic("that's a tree")
  expect body.map(one => (one.place.line, one.depth))
    == [(2, 1), (3, 2), (3, 3), (3, 3), (4, 2), (6, 1)]
  expect body[0].form is :interruptible_choice and body[5].form is :wait_until(_)
}

test "a statement in the wrong place is refused" {
  expect mistake_in(`tree t { when a { } }`)
    == "a.bt:1:10: `when` and `otherwise` belong directly inside a choice"
  expect mistake_in(`tree t { choice { otherwise { } do a } }`)
    == "a.bt:1:33: `otherwise` has to be the last branch of its choice"
  expect mistake_in(`tree t { interruptible choice { do a } }`)
    == "a.bt:1:33: a branch of an interruptible choice begins with `when` or `otherwise`"
  expect mistake_in(`tree t { choice { } }`) == "a.bt:1:10: a choice needs at least one branch"
  expect mistake_in(`tree t { choice { do a  when b { } otherwise { } } }`) == "no mistake"
}

const branches: List<Text> = [`when a { }`, `otherwise { }`]

const plain_statements: List<Text> = [
  "do a",
  "use a",
  "wait until a",
  `sequence { }`,
  `only while a { }`,
  `within 2 steps { }`,
  `choice { do a }`,
  `interruptible choice { otherwise { } }`,
]

// Returns the mistake in a tree whose second line is `statement`, with `before` on its first.
fn mistake_after(before: Str, statement: Str) -> Text {
  unclosed = 1 + before.count("\{") - before.count("}")
  mistake_in("tree t \{ {before}\n{statement}{"}".repeat(unclosed)}")
}

test "each statement is accepted in just the blocks where it belongs" {
  for statement in branches + plain_statements {
    is_branch = branches.has(statement)
    for before in [
      "",
      "do a",
      `sequence {`,
      `only while a {`,
      `within 2 steps {`,
      `choice { when a {`,
      `choice { otherwise {`,
    ] {
      expect mistake_after(before, statement)
        == if is_branch {
          "a.bt:2:1: `when` and `otherwise` belong directly inside a choice"
        } else {
          "no mistake"
        }
    }

    for before in [`choice {`, `choice { do a`, `choice { choice { otherwise { } }`] {
      expect mistake_after(before, statement) == "no mistake"
    }

    for before in [`interruptible choice {`, `interruptible choice { when a { }`] {
      expect mistake_after(before, statement)
        == if is_branch {
          "no mistake"
        } else {
          "a.bt:2:1: a branch of an interruptible choice begins with `when` or `otherwise`"
        }
    }

    for before in [`choice { otherwise { }`, `interruptible choice { otherwise { do a }`] {
      expect mistake_after(before, statement)
        == "a.bt:2:1: `otherwise` has to be the last branch of its choice"
    }
  }
}

test "neither sort of choice can be empty" {
  expect mistake_after("", each(`choice { }`, `interruptible choice { }`))
    == "a.bt:2:1: a choice needs at least one branch"
}

test "unfinished input is refused" {
  expect mistake_in(`tree t { do a`)
    == "a.bt:1:14: expected a statement, such as `do`, or `}`, but found the end of the file"
  expect mistake_in(`tree t { } }`)
    == "a.bt:1:12: expected `kind`, `fact`, `action` or `tree`, but found `}`"
  expect mistake_in(`tree t { wait ready }`) == "a.bt:1:15: expected `until`, but found `ready`"
  expect mistake_in(`tree t { only ready }`) == "a.bt:1:15: expected `while`, but found `ready`"
  expect mistake_in("action throw(end)") == "a.bt:1:17: expected `:`, but found `)`"
}

test "a `within` takes a number in digits, and either `step` or `steps`" {
  (written, steps) = each(("1", 1), ("1000000", 1_000_000), ("007", 7), ("2# more\n", 2))
  text = "tree t \{ within {written} {each("step", "steps")}\{} }"
  expect parsed(text)[0].meaning is :tree(body) and body[0].form == :within(steps)
  expect mistake_after("", `within 3{ }`) == "a.bt:2:9: expected `steps`, but found `\{`"
}

test "anything else is reported where the number should be" {
  complaint = "a.bt:2:8: expected a number from 1 to 1000000, but found"
  for written in "0 1000001 18446744073709551617 -1 +1 1,000 1_000 1.5 1e3 3steps few (3)".words() {
    expect mistake_after("", "within {written} steps \{ }") == "{complaint} `{written}`"
  }

  expect mistake_after("", `within steps { }`) == "{complaint} `steps`"
  expect mistake_after("", `within { }`) == "{complaint} `\{`"
  expect mistake_after("", `within 1½ steps { }`) == "{complaint} the character U+00BD"
  expect mistake_in("tree t \{\nwithin ") == "{complaint} the end of the file"
}
