import ./fixtures { library_of, mistakes_from }

fn tree_mistakes(text: Str) -> List<Text> { mistakes_from(() => library_of(text)) }

test "a tree may use what another file, or a later line, declares" {
  expect tree_mistakes(
    `tree a { use b(keeper) } tree b(to: End) { wait until ready(to) do throw(to) }`
  ).is_empty()
}

test "a wrong argument is refused" {
  expect tree_mistakes(`tree a { do throw }`)
    == ["a.bt:1:13: `throw` takes 1 argument, but is given 0"]
  expect tree_mistakes(`tree a { use b(keeper) } tree b { }`)
    == ["a.bt:1:14: `b` takes 0 arguments, but is given 1"]
  expect tree_mistakes(`tree a { do throw(jog) }`)
    == ["a.bt:1:19: `jog` isn't a value of End, which has keeper, bowler"]
  expect tree_mistakes(`tree a(p: Pace) { do throw(p) }`)
    == ["a.bt:1:28: `p` is of kind Pace, but End is needed here"]
}

test "whatever a kind's size, a wrong value's message lists its first 50 values, and counts the rest" {
  for size in List.filled_by(120, at => at + 1) + [1049, 1050, 10_000] {
    values = List.filled_by(size, at => "v{size - at}")
    calls = (values + ["keeper"]).map(value => "do go({value})").join("\n")
    var listed = values.first_items(50).join(", ")
    if size > 50 { listed += " and {(size - 50).with_commas()} more" }
    expect tree_mistakes("kind K = {values.join(" | ")}  action go(k: K)  tree t \{\n{calls} }")
      == ["a.bt:{size + 2}:7: `keeper` isn't a value of K, which has {listed}"]
  }
}

test "a tree can't see its user's parameters" {
  expect tree_mistakes(`tree a(to: End) { use b } tree b { do throw(to) }`)
    == ["a.bt:1:45: `to` isn't a value of End, which has keeper, bowler"]
}

test "every fact in a condition is checked" {
  expect tree_mistakes(`tree a { choice { when not (ready(jog) or wet) { } } wait until throw }`)
    == [
      "a.bt:1:35: `jog` isn't a value of End, which has keeper, bowler",
      "a.bt:1:43: `wet` isn't declared as a fact",
      "a.bt:1:65: `throw` is an action, not a fact",
    ]
}

test "a name has one meaning" {
  expect tree_mistakes("fact throw") == ["a.bt:1:6: `throw` is already declared at common.bt:3"]
  expect tree_mistakes("kind K = x | x") == ["a.bt:1:14: `x` is already declared at a.bt:1"]
  expect tree_mistakes("fact f(x: End, x: End)") == ["a.bt:1:16: `x` is already declared at a.bt:1"]
  expect tree_mistakes("fact f(jog: End)")
    == ["a.bt:1:8: `jog` is a value, so it can't also name a parameter"]
}

test "no parameter of any declaration is named like a value, or like an earlier one" {
  (keyword, body) = each(("fact", ""), ("action", ""), ("tree", `{ }`))
  at = each(0..3)
  var names: List<Text> = ["x", "y", "z"]
  names[at] = each("keeper", "sprint", "w")
  text = "{keyword} f(w: End,\n{names.map(name => "{name}: Pace").join(",\n")}) {body}"
  complaint = if names[at] == "w" {
    "is already declared at a.bt:1"
  } else {
    "is a value, so it can't also name a parameter"
  }

  expect tree_mistakes(text) == ["a.bt:{at + 2}:1: `{names[at]}` {complaint}"]
}

test "an unknown kind is reported once" {
  expect tree_mistakes(`action f(x: Edn) tree a { do f(keeper) }`)
    == ["a.bt:1:13: `Edn` isn't declared as a kind"]
  expect tree_mistakes(`action f(x: Edn) tree a(to: End) { do f(to) }`)
    == ["a.bt:1:13: `Edn` isn't declared as a kind"]
  expect tree_mistakes(`tree a(to: Edn) { do throw(to) }`)
    == ["a.bt:1:12: `Edn` isn't declared as a kind"]
}

test "a tree can't use itself, even by way of others" {
  expect tree_mistakes(`tree a { use a }`) == ["a.bt:1:6: `a` uses itself: a -> a"]
  expect tree_mistakes(`tree top { use a } tree a { use b } tree b { use c } tree c { use a }`)
    == ["a.bt:1:25: `a` uses itself: a -> b -> c -> a"]
  expect tree_mistakes(`tree a { use b  use c } tree b { use c } tree c { }`).is_empty()
}

test "of all the ways for three trees to use each other, just those with a cycle are refused" {
  for choices in 0..512 {
    var text = "", reaches = [[false; 3]; 3]
    for user in 0..3 {
      text += " tree t{user} \{"
      for used in 0..3 {
        reaches[user][used] = ((choices >> (3 * user + used)) & 1) == 1
        if reaches[user][used] { text += " use t{used}" }
      }

      text += " }"
    }

    for via in 0..3 {
      for user in 0..3 {
        for used in 0..3 {
          if reaches[user][via] and reaches[via][used] { reaches[user][used] = true }
        }
      }
    }

    has_cycle = reaches[0][0] or reaches[1][1] or reaches[2][2]
    expect tree_mistakes(text).map(one => one.contains("uses itself"))
      == if has_cycle { [true] } else { [] }
  }
}

test "a file that doesn't parse is reported without the names that it would have declared" {
  expect tree_mistakes(`tree a { use b } tree b`)
    == ["a.bt:1:24: expected `\{`, but found the end of the file"]
}
