// Helpers that try a script and sum up the result in a line.
import ./answers { Machine }
import ./facts
import ./headings { Key }
import ./questions { Questions }
import ./syntax { Parser }
import ./tree
import ./walk

const silent_modules: List<Text> = ["termcolor"]

pub fn tree_of(source: Str) -> Text {
  entries = walk.map(Parser.parse(source, silent_modules, []))
  tree.draw(entries, Questions(entries)).trim_end()
}

// `answers` is like "grade=A size#2=500". The result is the replies, and then how the plan ends.
pub fn planned(source: Str, answers: Str, options: [Text] = []) -> Text {
  stated = facts.read_options(options)
  script = Parser.parse(source, silent_modules, stated.keys())
  pairs = answers.split(' ').filter(word => not word.is_empty()).map(word => word.cut('='))
  machine = Machine {
    name: "LT1",
    answers: Map.of(pairs, ((k, v)) => (Key.own(k), copy v else "")),
    facts: stated,
  }

  plan = walk.plan(script, Questions(walk.map(script)), machine)
  ending: Text = match plan.ending {
    :complete => "."
    :stopped(:unknowable(_, origin)) => ", unknowable {origin.text}"
    :stopped(:unfollowable(code)) => ", unfollowable {code.text}"
    :refused(:missing(question)) => ", missing {question.column}"
    :refused(:has_line_break(question)) => ", line break in {question.column}"
    :refused(:asked_again(_)) => ", asked again"
    :refused(:never_ends) => ", never ends"
    :refused(:script_fails(_, raised)) => ", fails with {raised.classes[0]}"
  }

  plan.replies.map(each => each.reply).join(" ") + ending
}
