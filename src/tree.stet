// Draws the question tree.
import json
import printf
import ./outline { Doubt, Entry, Fork, Jump, Loop }
import ./questions { Questions }
import ./tidy { has_jump, tidy }
import ./values { Source }

type Drawing { questions: read Questions, text: Text = "", is_in_retry_loop: Bool = false }

fn Drawing.line(edit self, depth: Int, line: Str) {
  @text.add("{"  ".repeat(depth)}{printf.replace_control_chars(line)}\n")
}

fn unknowable(origin: Source?) -> Text {
  source = origin else return ""
  "  [unknowable: {source.text}, line {source.line}]"
}

fn Drawing.fork(edit self, depth: Int, fork: Fork, keyword: Str) {
  Doubt { source, origin, opposite, known, depends_on_reply: _ } = fork.doubt
  values: Text = if known.is_empty() { "" } else { ", with {known.join(", ")}" }
  note = "(line {source.line}{values}){unknowable(origin)}"
  if fork.then.is_empty() {
    @line(depth, "{keyword} {opposite else "not ({source.text})"}:  {note}")
    return @entries(depth + 1, fork.otherwise)
  }

  @line(depth, "{keyword} {source.text}:  {note}")
  @entries(depth + 1, fork.then)
  match fork.otherwise {
    [] => {}
    [:fork(next)] => @fork(depth, next, "else if")
    else => {
      @line(depth, "else:")
      @entries(depth + 1, fork.otherwise)
    }
  }
}

fn Drawing.rounds(edit self, depth: Int, entries: [Entry], is_retry_loop: Bool) {
  outer = replace(edit @is_in_retry_loop, is_retry_loop)
  @entries(depth, entries)
  @is_in_retry_loop = outer
}

// A single question comes first where it can, so that the questions line up, and its rules go below
// it.
fn Drawing.retry_loop(edit self, depth: Int, repeat: Loop) {
  limit: Text = if repeat.kind is :tries(count) { ", at most {count} times" } else { "" }
  title = "until a reply is accepted{limit}:  (line {repeat.source.line})"
  round = repeat.rounds[0]
  first_rule = if round is [:question(_), ..] and outline.askings(round).size == 1 { 1 } else { 0 }
  @entries(depth, round[..first_rule])
  @line(depth + first_rule, title)
  @rounds(depth + first_rule + 1, round[first_rule..], is_retry_loop: true)
}

fn Drawing.repeat(edit self, depth: Int, repeat: Loop) {
  // A `while` has its test among its entries.
  title = if repeat.source.text.starts_with("while ") { "repeat" } else { repeat.source.text }
  origin = if repeat.kind is :repeats(found) | :by_item(_, found) { found } else { none }
  @line(depth, "{title}:  (line {repeat.source.line}){unknowable(origin)}")
  if repeat.kind is :by_item(list, _) {
    for at, round in repeat.rounds {
      if round.is_empty() { continue }
      @line(
        depth + 1,
        "{if list.may_repeat { "each time" } else { "if" }} it has {list.titles[at]}:",
      )
      @rounds(depth + 2, round, is_retry_loop: false)
    }

    return
  }

  shows_rounds = repeat.rounds.size > 1 and repeat.rounds.any(round => has_jump(round, :continues))
  for at, round in repeat.rounds {
    if shows_rounds { @line(depth + 1, "round {at + 1}:") }
    @rounds(if shows_rounds { depth + 2 } else { depth + 1 }, round, is_retry_loop: false)
  }
}

table jump_text(jump: Jump) -> Str {
  :returns   => "return"
  :breaks    => "leave the loop"
  :continues => "go on to the next round"
  :raises    => "raise an error"
  :ends      => "the script ends"
  :crashes   => "the script fails"
}

fn Drawing.entries(edit self, depth: Int, entries: [Entry]) {
  for entry in entries {
    match entry {
      :question(asking) => {
        column = @questions.pattern(asking.place) else panic("every question has a name")
        @line(depth, "? {column}  {json.quote(asking.wording)}  (line {asking.line})")
      }
      :fork(fork) => @fork(depth, fork, "if")
      :call(call) => {
        @line(depth, "in {call.name}():")
        @entries(depth + 1, call.entries)
      }
      :repeat(repeat) if repeat.kind is :retries | :tries(_) => @retry_loop(depth, repeat)
      :repeat(repeat) => @repeat(depth, repeat)
      :retry(asking) =>
        @line(depth, "ask again  {json.quote(asking.wording)}  (line {asking.line})")
      :starts_over(is_certain) =>
        @line(depth, if is_certain { "ask again" } else { "may ask again" })
      :printed(_) | :uses_reply(_) => panic("a tidy map has none")
      :recursion(recursion) if recursion.is_retry => @line(depth, "ask again")
      :recursion(recursion) => @line(depth, "go through {recursion.name}() again")
      :jump(:breaks) if @is_in_retry_loop => @line(depth, "accept the reply")
      :jump(:continues) if @is_in_retry_loop => @line(depth, "ask again")
      :jump(jump) => @line(depth, jump_text(jump))
      :unfollowable(source) => @line(depth, "can't follow {source.text}  (line {source.line})")
    }
  }
}

pub fn draw(entries: [Entry], questions: Questions) -> Text {
  var drawing = Drawing { questions }
  drawing.entries(0, tidy(entries))
  if drawing.text.is_empty() { "no questions\n" } else { drawing.text }
}
