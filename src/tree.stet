// Draws the question tree.
import json
import printf
import ./outline { Entry, Fork }
import ./questions { Questions }
import ./tidy { tidy }
import ./values { Source }

type Drawing { questions: read Questions, text: Text = "" }

fn Drawing.line(edit self, depth: Int, line: Str) {
  @text.add("{"  ".repeat(depth)}{printf.replace_control_chars(line)}\n")
}

fn unknowable(origin: Source?) -> Text {
  source = origin else return ""
  "  [unknowable: {source.text}, line {source.line}]"
}

fn Drawing.fork(edit self, depth: Int, fork: Fork, keyword: Str) {
  note = "(line {fork.source.line}){unknowable(fork.origin)}"
  if fork.then.is_empty() {
    @line(depth, "{keyword} not ({fork.source.text}):  {note}")
    return @entries(depth + 1, fork.otherwise)
  }

  @line(depth, "{keyword} {fork.source.text}:  {note}")
  @entries(depth + 1, fork.then)
  match fork.otherwise {
    [] => {}
    [:fork(next)] => @fork(depth, next, "else if")
    else => {
      @line(depth, "else:")
      @entries(depth + 1, fork.otherwise)
    }
  }
}

fn Drawing.entries(edit self, depth: Int, entries: [Entry]) {
  for entry in entries {
    match entry {
      :question(asking) => {
        column = @questions.column(asking.place) else panic("every question has a name")
        @line(depth, "? {column}  {json.quote(asking.wording)}  (line {asking.line})")
      }
      :fork(fork) => @fork(depth, fork, "if")
      :ends(is_clean) => @line(depth, if is_clean { "the script ends" } else { "the script fails" })
      :unfollowable(source) => @line(depth, "can't follow {source.text}  (line {source.line})")
    }
  }
}

pub fn draw(entries: [Entry], questions: Questions) -> Text {
  var drawing = Drawing { questions }
  drawing.entries(0, tidy(entries))
  if drawing.text.is_empty() { "no questions\n" } else { drawing.text }
}
