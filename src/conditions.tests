import ./source { Source }

fn parsed(text: Str) -> Condition<Text> {
  source = Source { name: "a.bt", text }
  var tokens = Tokens.new(source)
  fill_in(parse(edit tokens), Bindings())
}

test "`not` binds tightest, then `and`, then `or`" {
  a = each(false, true)
  b = each(false, true)
  c = each(false, true)
  var facts = Set<Text>()
  for (name, is_true) in [("a", a), ("b", b), ("c", c)] {
    if is_true { facts.add(name) }
  }

  expect holds(parsed("a or not b and c"), facts) == (a or ((not b) and c))
  expect holds(parsed("not (a or b) and c"), facts) == (c and not a and not b)
  expect holds(parsed("a and b and c"), facts) == (facts.size == 3)
}

test "a condition is described with its grouping made plain" {
  expect describe(parsed("a or not b and c(x,y)")) == "a or (not b and c(x, y))"
  expect describe(parsed("not ((a or b))")) == "not (a or b)"
}

test "a broken condition is refused" {
  expect parsed("a and") fails Problem {
    message: "expected a fact, but found the end of the file",
    ..,
  }

  expect parsed("(a \{") fails Problem { message: "expected `)`, but found `\{`", .. }
  expect parsed(each("(", "not ").repeat(100_000)) fails Problem {
    message: "this condition is nested too deeply",
    ..,
  }
}

test "a condition may be nested 999 deep, but not 1,000" {
  (opening, closing) = each(("(", ")"), ("not ", ""), ("(a and ", ")"))
  expect parsed(opening.repeat(999) + "b" + closing.repeat(999)) succeeds
  expect parsed(opening.repeat(1000) + "b" + closing.repeat(1000)) fails Problem {
    message: "this condition is nested too deeply",
    ..,
  }
}
