// The arguments of one use of a tree, and how they're filled in to the calls in its body.
import ./tokens { Call }

// Maps the name of each of a tree's parameters to its value.
pub type Bindings = Map<Text, Text>

// The same, as claims see it.
pub type Scope = SpecMap<Text, Text>

// An argument that isn't a parameter is a value, which stands for itself.
pub spec fn values_in(call: Call, scope: Scope) -> [Text] {
  call.arguments.map(argument => scope.get(argument.text) else argument.text)
}

pub spec fn spelling_in(call: Call, scope: Scope) -> [u8] {
  tokens.spelling(call.name.text, values_in(call, scope))
}

pub fn argument_values(call: Call, bindings: Bindings) -> List<Text> {
  claim result == values_in(call, SpecMap.of(bindings))

  call.arguments.map(argument => bindings.get(argument.text) else argument.text)
}

pub fn spell(call: Call, bindings: Bindings) -> Text {
  claim result.bytes == spelling_in(call, SpecMap.of(bindings))

  tokens.spell_call(call.name.text, argument_values(call, bindings))
}

// A timeline's entry is matched with a tree's fact or action by its text, so both spell it alike.
pub proof fn spelled_as_in_a_tree(entry: Call) {
  claim entry.spelled().bytes == spelling_in(entry, Scope())
}
