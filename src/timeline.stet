// Reads a scenario: for each step, the facts that change and the actions that finish.
import ./library { Library }
import ./source { Problem, Refusal, Source }
import ./tokens { Tokens }

pub type Outcome = succeeded | failed

// Facts and actions are spelled out with their arguments, as in "throw(keeper)".
pub data Step {
  title: Text? = none,
  facts: Map<Text, Bool> = Map(),
  outcomes: Map<Text, Outcome> = Map(),
}

// Fails with every wrong name and argument up to the first mistake of syntax.
pub fn parse(source: Source, library: Library) -> List<Step> {
  var tokens = Tokens.new(source), steps = List<Step>(), problems = List<Problem>()
  {
    tokens.expect_word("step")
    steps.push(Step { title: tokens.title() })
    while not tokens.is_at_end() {
      if tokens.eat_word("step") {
        steps.push(Step { title: tokens.title() })
      } else {
        problems += parse_entry(edit tokens, library, edit steps[steps.size - 1])
      }
    }
  } catch problem {
    problems.push(problem)
  }

  if not problems.is_empty() { fail Refusal { problems } }
  steps
}

// Adds the next entry to the step, and returns what's wrong with its names.
fn parse_entry(edit tokens: Tokens, library: Library, edit step: Step) -> List<Problem> {
  call = tokens.call("a fact, an action or `step`")
  spelled = call.spelled()
  is_fact = tokens.eat_word("is")
  is_repeat = if is_fact { step.facts.has(spelled) } else { step.outcomes.has(spelled) }
  if is_fact {
    step.facts[spelled] = parse_truth(edit tokens)
  } else {
    step.outcomes[spelled] = parse_outcome(edit tokens)
  }

  problems = library.check_call(call, if is_fact { :fact } else { :action })
  if problems.is_empty() and is_repeat {
    return [Problem { place: call.name.place, message: "`{spelled}` is given twice in this step" }]
  }

  problems
}

fn parse_truth(edit tokens: Tokens) -> Bool {
  if tokens.eat_word("true") { return true }
  if tokens.eat_word("false") { return false }
  fail tokens.expected("`true` or `false`")
}

fn parse_outcome(edit tokens: Tokens) -> Outcome {
  if tokens.eat_word("succeeds") { return :succeeded }
  if tokens.eat_word("fails") { return :failed }
  fail tokens.expected("`is`, `succeeds` or `fails`")
}
