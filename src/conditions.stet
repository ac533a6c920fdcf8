// Conditions on facts, such as `ball_coming and not (called_off or tired)`.
import ./arguments { Bindings, Scope, spell, spelling_in }
import ./source { Problem }
import ./tokens { Call, Tokens }

// A fact is a Call where it's written, and its spelled-out Text once its arguments are filled in.
pub type Condition<Fact> =
  | fact(Fact)
  | negation(Condition<Fact>)
  | all_of(List<Condition<Fact>>)
  | any_of(List<Condition<Fact>>)

pub fn parse(edit tokens: Tokens) -> Condition<Call> {
  place = tokens.place()
  parse_or(edit tokens) catch TooDeep {} {
    fail Problem { place, message: "this condition is nested too deeply" }
  }
}

fn parse_or(edit tokens: Tokens) -> Condition<Call> {
  var parts: List<Condition<Call>> = [parse_and(edit tokens)]
  while tokens.eat_word("or") { parts.push(parse_and(edit tokens)) }
  if parts.size == 1 { parts.remove(0) } else { :any_of(parts) }
}

fn parse_and(edit tokens: Tokens) -> Condition<Call> {
  var parts: List<Condition<Call>> = [parse_operand(edit tokens)]
  while tokens.eat_word("and") { parts.push(parse_operand(edit tokens)) }
  if parts.size == 1 { parts.remove(0) } else { :all_of(parts) }
}

fn parse_operand(edit tokens: Tokens) -> Condition<Call> {
  max_depth 1000  // Deeper input gets a message, where it might have overflowed the stack.

  if tokens.eat_word("not") { return :negation(parse_operand(edit tokens)) }
  if not tokens.eat("(") { return :fact(tokens.call("a fact")) }
  inner = parse_or(edit tokens)
  tokens.expect_mark(")")
  inner
}

// Lists the facts that a condition mentions, from left to right.
pub fn facts_in(condition: Condition<Call>) -> List<Call> {
  claim result == mentioned(condition)

  match condition {
    :fact(call) => [call]
    :negation(inner) => facts_in(inner)
    :all_of(parts) | :any_of(parts) => parts.flat_map(part => facts_in(part))
  }
}

pub spec fn mentioned(condition: Condition<Call>) -> [Call] {
  match condition {
    :fact(call) => [call]
    :negation(inner) => mentioned(inner)
    :all_of(parts) | :any_of(parts) => parts.flat_map(part => mentioned(part))
  }
}

pub fn fill_in(condition: Condition<Call>, bindings: Bindings) -> Condition<Text> {
  claim is_filled_in(result, condition, SpecMap.of(bindings))

  match condition {
    :fact(call) => :fact(spell(call, bindings))
    :negation(inner) => :negation(fill_in(inner, bindings))
    :all_of(parts) => :all_of(parts.map(part => fill_in(part, bindings)))
    :any_of(parts) => :any_of(parts.map(part => fill_in(part, bindings)))
  }
}

// The two have the same shape, and each fact has the arguments that `scope` gives it.
pub spec fn is_filled_in(filled: Condition<Text>, written: Condition<Call>, scope: Scope) -> Bool {
  match (filled, written) {
    (:fact(fact), :fact(call)) => fact.bytes == spelling_in(call, scope)
    (:negation(copied), :negation(inner)) => is_filled_in(copied, inner, scope)
    (:all_of(copies), :all_of(parts)) | (:any_of(copies), :any_of(parts)) => copies.size
        == parts.size
      and every at, part in parts { is_filled_in(copies[at], part, scope) }
    else => false
  }
}

// What a condition means. Claims use this and not `holds`, so that a slip there can't change them.
pub spec fn is_true(condition: Condition<Text>, true_facts: Set<Text>) -> Bool {
  match condition {
    :fact(fact) => true_facts.has(fact)
    :negation(inner) => not is_true(inner, true_facts)
    :all_of(parts) => every part in parts { is_true(part, true_facts) }
    :any_of(parts) => any part in parts { is_true(part, true_facts) }
  }
}

pub fn holds(condition: Condition<Text>, true_facts: Set<Text>) -> Bool {
  claim result == is_true(condition, true_facts)

  match condition {
    :fact(fact) => true_facts.has(fact)
    :negation(inner) => not holds(inner, true_facts)
    :all_of(parts) => parts.all(part => holds(part, true_facts))
    :any_of(parts) => parts.any(part => holds(part, true_facts))
  }
}

pub fn describe(condition: Condition<Text>) -> Text {
  match condition {
    :fact(fact) => fact
    :negation(inner) => "not {describe_operand(inner)}"
    :all_of(parts) => parts.map(part => describe_operand(part)).join(" and ")
    :any_of(parts) => parts.map(part => describe_operand(part)).join(" or ")
  }
}

fn describe_operand(condition: Condition<Text>) -> Text {
  match condition {
    :fact(_) | :negation(_) => describe(condition)
    :all_of(_) | :any_of(_) => "({describe(condition)})"
  }
}
