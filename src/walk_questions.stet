// What happens when a walk meets a question.
part of walk

// What tells a question that's asked again from a new one, and is the same on every way.
type Retrying {
  questions_met: Int = 0,
  rounds: List<Round> = [],
  replacing: Holder? = none,  // the variable whose new value is being worked out
  outgoing: List<Holder> = [],  // the variables that are about to lose their values
  spent_scopes: Set<Int> = Set(),  // of the calls that are over, but are still in memory
  restart: Int? = none,  // the next id, if the statement that's being walked starts a round over
  verdicts: Verdicts = Verdicts {},
}

// What's known of the text that Python would show for a value.
fn Walker.wording(edit self, value: Value, source: Source) -> Text {
  shown = if value is :text(_) {
    value
  } else {
    @operate("format", [value, :text("s"), :text("")], source)
  }

  match shown {
    :text(text) => text
    :unknown(Unknown { wording: some(text), .. }) => text
    else => "…"
  }
}

fn Walker.call_printer(edit self, name: Str, call: Operation, at: Application) -> Value {
  // An instance's __str__ may fail, or do anything else.
  for each in call.operands[1..].filter(each => class_of(each) is not none) {
    _ = @wording(each, at.source)
  }

  @print(call, at)
  if name == "print" { :nothing } else { :unknown(Unknown { origin: at.source }) }
}

fn Walker.print(edit self, call: Operation, at: Application) {
  if call.keyword("file") is some(file)
      and file is not :nothing | :named("sys.stdout" | "sys.stderr") {
    @world.recent.note_work()
    return
  }

  printed = Printed { line: at.source.line, text: printed_line(call), gist: gists(call.operands) }
  about = @world.recent.note_print(printed, outline.sites(@steps, at.site))
  if @planning is not none or @steps.is_empty() { return }

  place = Place { steps: @steps, site: at.site }
  @entries.push(:printed(place))
  if not about.is_empty() { @world.recent.complaints[place] = about }
}

// What a call prints, with … for each part that isn't a known text or a whole number.
fn printed_line(call: Operation) -> Text {
  parts = call.positional()[1..].map(part => match part {
    :text(text) | :integer(text) | :unknown(Unknown { wording: some(text), .. }) => copy text
    else => "…"
  })

  separator = if call.keyword("sep") is some(:text(text)) { text } else { " " }
  end = if call.keyword("end") is some(:text(text)) { text } else { "" }
  parts.join(separator) + end
}

// Why the walk may or may not get here. It's none if every way through the script does.
fn Walker.uncertainty(self) -> Source? {
  @world.out_of_step
    else @origin()
    else origin_of(@exits)
    else @doubts.first()?.source
    else @exits.first()?.source
}

// If the question starts a round over, this gives the id from which things are newer than that
// round.
fn Walker.starts_over(self, question: Sighting) -> Int? {
  if @retrying.restart is not none { return @retrying.restart }
  recent = @world.recent
  earlier = try recent.earlier.get(question.sites)
  if earlier.wording != question.wording or not recent.would_start_over(question.sites) {
    return none
  }

  earlier.first_newer_id
}

// Works out an assignment's value, and keeps track of which variable has the latest reply.
fn Walker.run_for(edit self, target: Holder, assignment: Assignment) -> Value {
  met_before = @retrying.questions_met

  // A loop with several questions may just be using one variable for them all.
  is_replacement = assignment.purpose is :replaces
    and @world.recent.holder == target
    and not @questions.is_busy_loop(@steps[@steps.size - 1].site)
  if is_replacement { @retrying.replacing = target }
  pending = @retrying.outgoing.size
  if not assignment.is_refinement { @retrying.outgoing.push(target) }
  value = @run(assignment.value) catch Diverted {} {
    @retrying.replacing = none
    @retrying.outgoing.truncate(pending)
    fail Diverted {}
  }

  @retrying.outgoing.truncate(pending)
  if @retrying.replacing == target { @retrying.replacing = none }
  if @retrying.questions_met > met_before {
    @world.recent.holder = target
  } else if @world.recent.holder == target and not assignment.is_refinement {
    @world.recent.holder = none
  }

  value
}

fn Walker.ask_for_loop(edit self, priming: Priming) -> Value {
  if priming.is_again and @world.recent.has_only_complained(priming.loop_site) {
    @retrying.restart = @next_id
  }

  if priming.is_again and @questions.is_busy_loop(priming.loop_site) {
    @retrying.verdicts.note(edit @world.recent, [priming.loop_site])
  }

  @world.recent.primed[priming.loop_site] = @next_id
  value = @run(priming.statement) catch Diverted {} {
    @retrying.restart = none
    fail Diverted {}
  }

  @retrying.restart = none
  value
}

// Whether this puts something in, or takes it out of, a list, a set or a dict.
fn is_keeping(action: Action) -> Bool {
  match action {
    :operator(name) => operators.changes_operand(name) and name != "overwrite"
    :method(name) => library.changes_receiver(name)
    :call | :attribute(_) => false
  }
}

// To keep something is to have something to show for a round of a loop.
fn Walker.note_keeping(edit self, operation: Operation) {
  if not is_keeping(operation.action) { return }

  match operation.operands[0] {
    :object(id) => @world.recent.note_filled(id, @retrying.rounds)
    :unknown(_) if operation.action is :method(_) | :operator("setitem") =>
      @world.recent.note_work()
    else => {}
  }
}

// Whether the script can still get at any of these objects. The translator's own variables start
// with $.
fn Walker.can_reach(self, ids: [Int]) -> Bool {
  if ids.is_empty() { return false }

  var values = List<Value>()
  for id, scope in @world.memory.scopes {
    if @retrying.spent_scopes.has(id) { continue }
    for name, value in scope.variables {
      if not name.starts_with("$") and not @retrying.outgoing.has(Holder { scope: id, name }) {
        values.push(value)
      }
    }
  }

  @world.memory.leads_to_any(values, ids)
}

fn opens_stdin(function: Str, arguments: [Value]) -> Bool {
  function == "open" and arguments.first() is some(:integer("0") | :text("/dev/stdin"))
}

fn Walker.call_input(edit self, call: Operation, at: Application) -> Value {
  if call.operands.size > 2 or not call.keywords.is_empty() {
    @throw(error("TypeError", "input() takes only a prompt"), at.source)
  }

  @ask(call.operands.get(1) else :text(""), at)
}

fn Walker.ask(edit self, prompt: Value, at: Application) -> Value {
  asking = Asking {
    wording: @wording(prompt, at.source),
    place: Place { steps: @steps, site: at.site },
    line: at.source.line,
    heading: @world.recent.heading,
    gist: gists([prompt]),
  }

  wording = asking.full_wording()
  question = Sighting { sites: outline.sites(@steps, at.site), wording }
  if @can_reach(@world.recent.filled) { @world.recent.has_kept = true }
  if @can_reach(@world.recent.earlier.get(question.sites)?.filled else []) {
    @world.recent.note_undropped(question.sites)
  }

  @world.refused_at = @world.refused_at else @starts_over(question)
  is_retry = @world.refused_at is not none or @world.recent.is_retry(question, @retrying.replacing)
  is_same = @world.recent.earlier.get(question.sites)?.wording == wording
  @retrying.verdicts.note(
    edit @world.recent,
    if is_same { question.sites } else { [] },
    may_vary: wording.contains("…"),
  )
  if @world.refused_at is none { @world.recent.note_question(question, @next_id) }
  for edit frame in @frames { frame.opening = frame.opening else question.sites }
  @retrying.questions_met += 1
  @world.has_asked = true
  if @planning is not none { return :text(@answer(asking, is_retry, at.source)) }

  @entries.push(if is_retry { :retry(asking) } else { :question(asking) })
  :unknown(Unknown { held: [Held {}], kind: :text })
}

// Tries one more round or call, to see whether it only asks again. The map then calls the same
// things retries as a plan does, whether they come before the question or after it.
fn Walker.asks_again(
  edit self,
  take world: World,
  walk: fn(edit Walker) -> Leg fails Refusal,
) -> Bool {
  mark = @exits.size
  mishaps = replace(edit @mishaps, none)
  @world = world
  leg = walk(edit self)
  @exits.truncate(mark)
  @mishaps = mishaps
  outline.starts_with_retry(leg.entries)
}

fn Walker.answer(edit self, asking: Asking, is_retry: Bool, source: Source) -> Text {
  if @uncertainty() is some(origin) { @stop(:unknowable(asking.line, origin)) }

  edit planning = @planning else panic("only a plan has answers")
  if planning.stop is some(stop) { @stop(stop.obstacle) }
  if is_retry or @questions.is_retry(asking.place) { fail Refusal.asked_again(asking.line) }
  (column, shared) = @questions.columns(asking.place) else @stop(:unfollowable(source))
  if @questions.is_mistaken(asking) { @stop(:unfollowable(source)) }
  if @stating.unmapped_error is some(error_source) and not @questions.has_prompt(asking) {
    @stop(:unfollowable(error_source))
  }

  if planning.route.has_answered(column) {
    if @questions.is_later_try(asking.place) { fail Refusal.asked_again(asking.line) }

    // The map didn't foresee that this question would come up twice.
    @stop(:unfollowable(source))
  }

  @world.replies += 1
  planning.route.answer(Question { column, shared, wording: asking.wording, line: asking.line })
}

fn Walker.certain_replies(self) -> Size {
  var replies = @world.replies
  for exit in @exits { replies = min(replies, exit.arrival.world.replies) }
  replies
}

// The walk goes on along the other ways, since a handler may turn out to stop the plan sooner.
fn Walker.stop(edit self, take obstacle: Obstacle) -> never {
  @stop_after(@certain_replies(), obstacle)
}

fn Walker.stop_after(edit self, replies: Size, take obstacle: Obstacle) -> never {
  edit planning = @planning else panic("only a plan stops")
  if planning.stop is not some(earlier) or replies < earlier.replies {
    planning.stop = Stop { obstacle, replies }
  }

  fail Diverted {}
}

// For code that may ask questions which can't be found.
fn Walker.lose_track(edit self, source: Source) -> Value {
  if @planning is not none { @stop(:unfollowable(source)) }

  @entries.push(:unfollowable(source))
  :unknown(Unknown { origin: source })
}
