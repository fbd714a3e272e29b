// What happens when a walk meets a question.
part of walk

// What's known of the text that Python would show for a value.
fn Walker.wording(edit self, value: Value, source: Source) -> Text {
  shown = if value is :text(_) {
    value
  } else {
    @compute(
      Operation { action: :operator("format"), operands: [value, :text("s"), :text("")] },
      source,
    )
  }

  match shown {
    :text(text) => text
    :unknown(Unknown { wording: some(text), .. }) => text
    else => "…"
  }
}

fn Walker.print(edit self, arguments: [Value]) {
  if arguments is [:text(text)] and (text.trim().ends_with("?") or text.trim().ends_with(":")) {
    @world.heading = text.trim()
  }
}

// Why the walk may or may not get here. It's none if every way through the script does.
fn Walker.uncertainty(self) -> Source? {
  @origin() else origin_of(@exits) else @doubts.first()?.source else @exits.first()?.source
}

fn Walker.ask(edit self, prompt: Value, at: Application) -> Value {
  wording = @wording(prompt, at.source)
  heading = @world.heading.take()
  asking = Asking {
    place: Place { steps: @steps, site: at.site },
    line: at.source.line,
    wording,
    heading,
  }

  if @planning is not none { return :text(@answer(asking, at.source)) }

  @entries.push(:question(asking))
  :unknown(Unknown {})
}

fn Walker.answer(edit self, asking: Asking, source: Source) -> Text {
  if @uncertainty() is some(origin) { @stop(:unknowable(asking.line, origin)) }

  edit planning = @planning else panic("only a plan has answers")
  if planning.obstacle is some(obstacle) { @stop(obstacle) }
  column = planning.questions.column(asking.place) else @stop(:unfollowable(source))

  // The map didn't foresee that this question would come up twice.
  if planning.route.has_answered(column) { @stop(:unfollowable(source)) }
  planning.route.answer(Question { column, wording: asking.wording, line: asking.line })
}

fn Walker.stop(edit self, take obstacle: Obstacle) -> never {
  edit planning = @planning else panic("only a plan stops")
  if planning.obstacle is none { planning.obstacle = obstacle }
  fail Diverted {}
}

// For code that may ask questions which can't be found.
fn Walker.lose_track(edit self, source: Source) -> Value {
  if @planning is not none { @stop(:unfollowable(source)) }

  @entries.push(:unfollowable(source))
  :unknown(Unknown { origin: source })
}
