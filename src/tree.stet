// Draws the question tree.
import json
import printf
import ./outline { Doubt, Entry, Fork, Jump, Loop }
import ./questions { Questions }
import ./tidy { has_jump, tidy }
import ./values { Source }

type Drawing { questions: read Questions, text: Text = "", is_in_retry_loop: Bool = false }

fn Drawing.line(edit self, depth: Int, line: Str) {
  @text.add("{"  ".repeat(depth)}{printf.replace_control_chars(line)}\n")
}

fn unknowable(origin: Source?) -> Text {
  source = origin else return ""
  "  [unknowable: {source.text}, line {source.line}]"
}

fn Drawing.fork(edit self, depth: Int, fork: Fork, keyword: Str) {
  Doubt { source, origin, opposite } = fork.doubt
  note = "(line {source.line}){unknowable(origin)}"
  if fork.then.is_empty() {
    @line(depth, "{keyword} {opposite else "not ({source.text})"}:  {note}")
    return @entries(depth + 1, fork.otherwise)
  }

  @line(depth, "{keyword} {source.text}:  {note}")
  @entries(depth + 1, fork.then)
  match fork.otherwise {
    [] => {}
    [:fork(next)] => @fork(depth, next, "else if")
    else => {
      @line(depth, "else:")
      @entries(depth + 1, fork.otherwise)
    }
  }
}

// A `while` has its test among its entries.
fn title(repeat: Loop) -> Str {
  if repeat.source.text.starts_with("while ") { "repeat" } else { repeat.source.text }
}

fn Drawing.repeat(edit self, depth: Int, repeat: Loop) {
  line = "(line {repeat.source.line})"
  @line(depth, match repeat.kind {
    :retries => "until a reply is accepted:  {line}"
    :tries(count) => "until a reply is accepted, at most {count} times:  {line}"
    :repeats(origin) => "{title(repeat)}:  {line}{unknowable(origin)}"
    :unrolled => "{title(repeat)}:  {line}"
  })

  outer = replace(edit @is_in_retry_loop, repeat.kind is :retries | :tries(_))
  shows_rounds = repeat.rounds.size > 1 and repeat.rounds.any(round => has_jump(round, :continues))
  for at, round in repeat.rounds {
    if shows_rounds { @line(depth + 1, "round {at + 1}:") }
    @entries(if shows_rounds { depth + 2 } else { depth + 1 }, round)
  }

  @is_in_retry_loop = outer
}

table jump_text(jump: Jump) -> Str {
  :returns   => "return"
  :breaks    => "leave the loop"
  :continues => "go on to the next round"
  :raises    => "raise an error"
  :ends      => "the script ends"
  :crashes   => "the script fails"
}

fn Drawing.entries(edit self, depth: Int, entries: [Entry]) {
  for entry in entries {
    match entry {
      :question(asking) => {
        column = @questions.pattern(asking.place) else panic("every question has a name")
        @line(depth, "? {column}  {json.quote(asking.wording)}  (line {asking.line})")
      }
      :fork(fork) => @fork(depth, fork, "if")
      :call(call) => {
        @line(depth, "in {call.name}():")
        @entries(depth + 1, call.entries)
      }
      :repeat(repeat) => @repeat(depth, repeat)
      :retry(asking) =>
        @line(depth, "ask again  {json.quote(asking.wording)}  (line {asking.line})")
      :recursion(recursion) if recursion.is_retry => @line(depth, "ask again")
      :recursion(recursion) => @line(depth, "go through {recursion.name}() again")
      :jump(:breaks) if @is_in_retry_loop => @line(depth, "accept the reply")
      :jump(:continues) if @is_in_retry_loop => @line(depth, "ask again")
      :jump(jump) => @line(depth, jump_text(jump))
      :unfollowable(source) => @line(depth, "can't follow {source.text}  (line {source.line})")
    }
  }
}

pub fn draw(entries: [Entry], questions: Questions) -> Text {
  var drawing = Drawing { questions }
  drawing.entries(0, tidy(entries))
  if drawing.text.is_empty() { "no questions\n" } else { drawing.text }
}
