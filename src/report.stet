// Says what became of each machine, for the person who runs the batch.
import json
import printf
import ./route { Obstacle, Plan, Question, Refusal }
import ./syntax { Outcome }

fn described(question: Question) -> Text {
  "{question.column} ({json.quote(question.wording)}, line {question.line})"
}

fn why_stopped(obstacle: Obstacle) -> Text {
  match obstacle {
    :unknowable(line, origin) =>
      "the question on line {line} depends on {origin.text} (line {origin.line})"
    :unfollowable(source) => "can't follow {source.text} (line {source.line})"
  }
}

fn why_refused(refusal: Refusal, plan: Plan) -> Text {
  after_last: Text = match plan.replies.last() {
    some(last) => "after {json.quote(last.reply)} for {last.question.column}"
    none => "before its first question"
  }

  match refusal {
    :missing(question) if question.column.has('#') =>
      "missing: {after_last}, the script goes round again, with no answer for {described(question)}"
    :missing(question) => "missing: no answer for {described(question)}"
    :has_line_break(question) => "rejected: the answer for {described(question)} has a line break"
    :asked_again(line) => "rejected: {after_last}, the script asks again on line {line}"
    :never_ends => "rejected: {after_last}, the script never ends"
    :script_fails(line, raised) => {
      error =
        "{(raised.classes.first() else "an error").trim_prefix("__main__.")}: {raised.message}"
      "rejected: {after_last}, the script fails on line {line} ({error})"
    }
  }
}

pub fn summary(plan: Plan) -> Text {
  count = plan.replies.size.with_noun("reply", "replies")
  status = match plan.ending {
    :complete => "ready: {count}"
    :stopped(obstacle) => "stopped after {count}: {why_stopped(obstacle)}"
    :refused(refusal) => why_refused(refusal, plan)
  }

  printf.replace_control_chars("{plan.machine.name}: {status}")
}

fn shown(outcome: Outcome) -> Text {
  match outcome {
    :gives(literal) => literal
    :raises(classes) => "raises {classes[0]}"
    :works => "works"
  }
}

// The summary, and then each question on the machine's route with its reply, and the facts that it
// used.
pub fn route(plan: Plan) -> Text {
  var text = "{summary(plan)}\n"
  for each in plan.replies {
    line = "  {described(each.question)}: {json.quote(each.reply)}"
    text.add("{printf.replace_control_chars(line)}\n")
  }

  for each in plan.facts {
    outcome = plan.machine.facts[each.expression].outcome
    line = "  fact: {each.expression} => {shown(outcome)} (line {each.line})"
    text.add("{printf.replace_control_chars(line)}\n")
  }

  text
}
