// What the user states that the source can't tell, for the whole batch or for one machine.
import ./syntax { Outcome, Parser }

// `name` is how the user wrote the option or the heading, and tells it from every other.
pub data Fact { name: Text, outcome: Outcome }

// By their expressions, as Python would write them.
pub type Facts = Map<Text, Fact>

pub data BadFact { name: Text, problem: Text }

pub fn read_expression(name: Str, text: Str) -> Text {
  Parser.expression(text) else fail BadFact { name, problem: "its expression can't be read" }
}

pub fn read_fact(name: Str, value: Str) -> Fact {
  outcome = Parser.outcome(value) else fail BadFact {
    name,
    problem: "the value {value.trim()} isn't a Python literal, `works`, or `raises` and a built-in error",
  }

  Fact { name, outcome }
}

// Either side may have an arrow of its own, inside quotes.
fn read_option(option: Str) -> (Text, Fact) {
  name = "--fact {option.trim()}"
  parts = option.split_text("=>").list()
  for count in 1..parts.size {
    expression = Parser.expression(parts[..count].join("=>")) else continue
    return (expression, read_fact(name, parts[count..].join("=>")))
  }

  fail BadFact { name, problem: "it can't be read as EXPRESSION => VALUE" }
}

pub fn read_options(options: [Text]) -> Facts {
  var facts = Facts()
  for option in options {
    (expression, fact) = read_option(option)
    if facts.has(expression) {
      fail BadFact { name: fact.name, problem: "another option has the same expression" }
    }

    facts[expression] = fact
  }

  facts
}

pub fn for_machine(batch: Facts, own: Facts) -> Facts {
  // A machine's own fact wins, and it has no others but the batch's.
  claim every expression: Text {
    result.get(expression) == (own.get(expression) else batch.get(expression))
  }

  var facts = copy batch
  for expression, fact in own { facts[expression] = fact }
  facts
}
