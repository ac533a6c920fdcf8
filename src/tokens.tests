fn read_call(text: Str) -> Text {
  source = Source { name: "a.bt", text }
  var tokens = Tokens.new(source)
  call = tokens.call("an action") catch problem { return problem.describe() }
  call.spelled()
}

test "a call has one spelling, however it's laid out" {
  expect read_call(each("dive", "dive()", "\u{feff}dive", " # Go!\r\n dive ( )")) == "dive"
  expect read_call("throw (keeper ,\n flat)") == "throw(keeper, flat)"
}

test "a name may begin with a keyword" { expect read_call("double_back") == "double_back" }

test "a name is ASCII letters, digits and `_`, and isn't a keyword" {
  expect read_call("AZ_az_09") == "AZ_az_09"
  expect read_call("é") == "a.bt:1:1: expected an action, but found the character U+00E9"
  words = "action and choice do fact interruptible kind not or otherwise sequence step tree until"
  for word in "{words} use wait when".words() {
    expect read_call(word) == "a.bt:1:1: expected an action, but found the keyword `{word}`"
  }
}

test "a mistake says where it is and what was there" {
  expect read_call("") == "a.bt:1:1: expected an action, but found the end of the file"
  expect read_call("\n  wait") == "a.bt:2:3: expected an action, but found the keyword `wait`"
  expect read_call("throw(a b)") == "a.bt:1:9: expected `,` or `)`, but found `b`"
  expect read_call("throw(a,)") == "a.bt:1:9: expected an argument, but found `)`"
  expect read_call("\u{1b}") == "a.bt:1:1: expected an action, but found the character U+001B"
}

test "a comment hides any other character, but never the line after it" {
  for code in 0..0x3000 {
    c = try Char.of(u32(code))
    expect read_call("# a{c}dive\nchase") == match code {
      0x0a | 0x0d => "dive"
      0x2028 => "a.bt:1:4: expected an action, but found the character U+2028"
      0x2029 => "a.bt:1:4: expected an action, but found the character U+2029"
      else => "chase"
    }
  }
}
