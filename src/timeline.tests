import ./fixtures { library_of, mistakes_from }

fn parsed(text: Str) -> List<Step> { parse(Source { name: "t", text }, library_of("")) }

fn timeline_mistakes(text: Str) -> List<Text> { mistakes_from(() => parsed(text)) }

test "each step holds what's written under it" {
  text = """
    step
    step "Edged, #2"  # A comment.
      ready( keeper ) is true
      ready(bowler) is false
      chase succeeds
      throw(bowler) fails
    step chase fails
    """
  expect parsed(text) == [
    Step {},
    Step {
      title: "Edged, #2",
      facts: Map.of_pairs([("ready(keeper)", true), ("ready(bowler)", false)]),
      outcomes: Map.of_pairs([("chase", Outcome.succeeded), ("throw(bowler)", Outcome.failed)]),
    },
    Step { outcomes: Map.of_pairs([("chase", Outcome.failed)]) },
  ]
}

// Every text of at most `length` of the characters that could matter in a title.
fn titles_up_to(length: Int) -> List<Text> {
  if length == 0 { return [""] }
  var titles: List<Text> = [""]
  for rest in titles_up_to(length - 1) {
    for first in "é\"#\\ \t".chars { titles.push("{first}{rest}") }
  }

  titles
}

test "whatever a title holds, only a comment that's set apart from it can hide an entry" {
  for title in titles_up_to(5) {
    line = "step \"{title}\" catch_on is true"
    match title.cut('"') {
      (_, none) =>
        expect parsed(line) == [Step { title, facts: Map.of_pairs([("catch_on", true)]) }]
      (inside, some(rest)) if rest != rest.trim_start() and rest.trim_start().starts_with("#") =>
        expect parsed(line) == [Step { title: inside }]
      (inside, some(rest)) => {
        column = 1 + "step \"{inside}\"".char_count() + rest.size - rest.trim_start().size
        expect timeline_mistakes(line) is [mistake] and mistake.starts_with("t:1:{column}: ")
      }
    }
  }
}

test "names and arguments are checked as they are in a tree" {
  expect timeline_mistakes(
    "step\nchase is true\ncatch_on fails\nthrow(umpire) fails\nready is true"
  )
    == [
      "t:2:1: `chase` is an action, not a fact",
      "t:3:1: `catch_on` is a fact, not an action",
      "t:4:7: `umpire` isn't a value of End, which has keeper, bowler",
      "t:5:1: `ready` takes 1 argument, but is given 0",
    ]
}

test "a step can't contradict itself" {
  expect timeline_mistakes("step\ndive succeeds\ndive fails")
    == ["t:3:1: `dive` is given twice in this step"]
  expect timeline_mistakes("step\ncatch_on is true\ncatch_on is false")
    == ["t:3:1: `catch_on` is given twice in this step"]
}

test "a right entry isn't blamed for repeating a wrong one" {
  expect timeline_mistakes("step\ncatch_on fails\ncatch_on is true")
    == ["t:2:1: `catch_on` is a fact, not an action"]
  expect timeline_mistakes("step\ndive is true\ndive fails")
    == ["t:2:1: `dive` is an action, not a fact"]
}

test "a mistake of syntax is refused" {
  expect timeline_mistakes("") == ["t:1:1: expected `step`, but found the end of the file"]
  expect timeline_mistakes("dive fails") == ["t:1:1: expected `step`, but found `dive`"]
  for line_end in ["\n", "\r\n", "\r"] {
    expect timeline_mistakes("step \"Edged{line_end}step \"")
      == ["t:1:6: this quote isn't closed on its line"]
  }

  expect timeline_mistakes("step catch_on is on")
    == ["t:1:18: expected `true` or `false`, but found `on`"]
  expect timeline_mistakes("step dive ends")
    == ["t:1:11: expected `is`, `succeeds` or `fails`, but found `ends`"]
}
