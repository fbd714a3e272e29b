// Draws the question tree.
import json
import printf
import ./outline { Doubt, Entry, Fork, Jump }
import ./questions { Questions }
import ./tidy { tidy }
import ./values { Source }

type Drawing { questions: read Questions, text: Text = "" }

fn Drawing.line(edit self, depth: Int, line: Str) {
  @text.add("{"  ".repeat(depth)}{printf.replace_control_chars(line)}\n")
}

fn unknowable(origin: Source?) -> Text {
  source = origin else return ""
  "  [unknowable: {source.text}, line {source.line}]"
}

fn Drawing.fork(edit self, depth: Int, fork: Fork, keyword: Str) {
  Doubt { source, origin, opposite } = fork.doubt
  note = "(line {source.line}){unknowable(origin)}"
  if fork.then.is_empty() {
    @line(depth, "{keyword} {opposite else "not ({source.text})"}:  {note}")
    return @entries(depth + 1, fork.otherwise)
  }

  @line(depth, "{keyword} {source.text}:  {note}")
  @entries(depth + 1, fork.then)
  match fork.otherwise {
    [] => {}
    [:fork(next)] => @fork(depth, next, "else if")
    else => {
      @line(depth, "else:")
      @entries(depth + 1, fork.otherwise)
    }
  }
}

table jump_text(jump: Jump) -> Str {
  :returns => "return"
  :ends    => "the script ends"
  :crashes => "the script fails"
}

fn Drawing.entries(edit self, depth: Int, entries: [Entry]) {
  for entry in entries {
    match entry {
      :question(asking) => {
        column = @questions.pattern(asking.place) else panic("every question has a name")
        @line(depth, "? {column}  {json.quote(asking.wording)}  (line {asking.line})")
      }
      :fork(fork) => @fork(depth, fork, "if")
      :call(call) => {
        @line(depth, "in {call.name}():")
        @entries(depth + 1, call.entries)
      }
      :recursion(name, _) => @line(depth, "go through {name}() again")
      :jump(jump) => @line(depth, jump_text(jump))
      :unfollowable(source) => @line(depth, "can't follow {source.text}  (line {source.line})")
    }
  }
}

pub fn draw(entries: [Entry], questions: Questions) -> Text {
  var drawing = Drawing { questions }
  drawing.entries(0, tidy(entries))
  if drawing.text.is_empty() { "no questions\n" } else { drawing.text }
}
