// Loops. One is walked round by round for as long as its rounds are known. If that doesn't get to
// its end, one round is walked with whatever a round changes taken as unknown, to stand for the
// rest.
part of walk

const max_rounds = 10_000

// A loop over laptops may never end by itself, and the map has no answers to run out of.
const max_mapped_while_rounds = 100

// Each pass makes something more unknown, so a few are enough unless the loop makes new functions.
const max_passes = 50

// Whether a `while` can only go round by asking again. `first` is its first round.
fn Walker.only_retries(edit self, repeat: Loop, first: [Entry], summary: Summary) -> Bool {
  (askings, general) = (outline.askings(first), outline.askings(summary.entries))
  if askings.is_empty() or askings.first()?.full_wording() != general.first()?.full_wording() {
    return false
  }

  var world = summary.after_round else return false
  if world.refused_at is none and (askings.size > 1 or general.size > 1) {
    if not world.recent.earlier.any((sites, each) => sites.has(repeat.site) and each.is_certain) {
      return false
    }

    world.recent.forget_latest()
  }

  @asks_again(world, walker => walker.round(repeat, 0, none))
}

fn only_asks_again(rounds: [List<Entry>]) -> Bool {
  rounds.size > 1 and rounds[1..].all(round => {
    outline.any_within(round, entry => entry is :retry(_))
      and not outline.any_within(round, entry => entry is :question(_))
  })
}

fn Walker.repeat(edit self, repeat: Loop) -> Value {
  var items: Items? = none
  if repeat.iteration is some(iteration) { items = @items_of(@run(iteration.items), repeat.source) }

  mark = @exits.size
  id = @new_id()
  before = if @planning is none { copy @world } else { World {} }
  var rounds = List<List<Entry>>(), kind = LoopKind.unrolled
  var has_world = true
  by_item = if @planning is none and items is some(source) {
    @map_by_item(repeat, id, source)
  } else {
    none
  }

  has_ended = by_item is not none
    or (@unroll(repeat, id, edit items, edit rounds) catch Diverted {} {
      has_world = false
      true
    })

  if take by_item is some((found, item_rounds)) {
    kind = found
    rounds = item_rounds
  } else if not has_ended {
    // In the map, a question has the same name in every round, so the first ones are walked again.
    if @planning is none {
      @world = before
      @exits.truncate(mark)
    }

    is_outermost = @stating.summarizing is none
    if is_outermost { @stating.summarizing = Summarizing { first_id: @next_id } }
    summary = @summarize(repeat, id, items, mark)
    if is_outermost { @stating.summarizing = none }
    is_retry =
      @planning is none and items is none and @only_retries(repeat, rounds.first() else [], summary)
    kind = if is_retry { :retries } else { :repeats(summary.origin) }
    rounds = [summary.entries]
    has_world = false
  } else if only_asks_again(rounds) {
    kind = :tries(rounds.size)
    rounds.truncate(1)
  }

  steps = @steps + [Step { site: repeat.site, function: none, round: 0 }]
  @entries.push(:repeat(outline.Loop { source: repeat.source, steps, kind, rounds }))
  @world.leave_loop(id)
  for edit exit in @exits[mark..] { exit.arrival.world.leave_loop(id) }
  _ = @land(
    mark,
    :loop_end,
    if has_world { Arrival { world: @take_world(), value: :nothing } } else { none },
  )
  if not has_ended { @identify_all() }
  :nothing
}

fn World.leave_loop(edit self, id: Int) {
  if @refused_at is some(newer_id) and id < newer_id { @refused_at = none }
}

// Walks one round, as far as where the next would start.
fn Walker.round(edit self, repeat: Loop, number: Int, item: Value?) -> Leg {
  if repeat.iteration is some(iteration) and item is some(value) {
    @bind(@scope, iteration.variable, value)
  }

  @effort += 1
  @steps.push(Step { site: repeat.site, function: none, round: number })
  @retrying.rounds.push(Round { site: repeat.site, first_id: @next_id })
  leg = @leg(walker => {
    mark = walker.exits.size
    body = walker.follow(repeat.body)
    walker.entries = body.entries
    walker.land(mark, :next_round, body.arrival)
  })

  _ = @retrying.rounds.pop()
  _ = @steps.pop()
  leg
}

// Returns true if the items ran out, and false if the next round isn't known.
fn Walker.unroll(
  edit self,
  repeat: Loop,
  id: Int,
  edit items: Items?,
  edit rounds: List<List<Entry>>,
) -> Bool {
  mark = @exits.size
  steps = @steps + [Step { site: repeat.site, function: none, round: 0 }]
  gathers = @planning is not none and @questions.gathers(steps)
  questions = @questions
  item_list = if @planning is none { none } else { questions.item_list(steps) }
  var seen = Map<Value, Int>()
  is_busy = @questions.is_busy_loop(repeat.site)
  limit = if @planning is none and items is none { max_mapped_while_rounds } else { max_rounds }
  for number in 1..=limit {
    var item: Value? = none
    if edit items is some(source) {
      match @next_item(edit source, repeat.source) {
        :item(value) => item = value
        :ran_out => return true
        :unknown => return false
      }
    } else if @exits.size > mark {
      return false
    }

    if @effort > max_effort { return false }
    match repeat.iteration {
      some(iteration) => if gathers or not iteration.may_count_tries {
        @world.recent.note_change(id)
      } else if is_busy and number > 1 {
        @world.recent.forget_latest()
      }
      none => if gathers { @world.recent.needs_complaint = true }
    }

    leg = if item_list is some(list) and item is some(value) {
      @plan_item(repeat, id, list, value, edit seen)
    } else {
      @round(repeat, number, item)
    }

    rounds.push(leg.entries)
    @world = (leg.arrival else fail Diverted {}).world
  }

  false
}

type Summary {
  entries: List<Entry>,
  origin: Source?,      // what outside the script decides how many rounds there are
  after_round: World?,  // where a round leaves off, if there can be another
}

// Walks any number of rounds. Every way out of the loop is left among the exits.
fn Walker.summarize(edit self, repeat: Loop, id: Int, items: Items?, mark: Int) -> Summary {
  var item: Value? = none, origin = origin_of(@exits[mark..])
  if items is some(source) {
    // Only their order is unknown, so a check of each can still be tried.
    var options = List<Value>()
    if @planning is not none
        and source.iterable is :object(set)
        and @world.memory.object(set) is :set(members)
        and members.all(each => each is :text(_)) {
      options = @world.memory.options_among(copy members)
    }

    var unknown = @world.memory.forget(
      @world.memory.parts(source.iterable)
        + [source.listed]
        + source.watched.flat_map(each => @world.memory.parts(:object(each.id))),
      none,
    )
    @world.memory.drop_stocks(@world.memory.possible_parts(source.iterable))
    origin = origin else unknown.origin
    unknown.kind = source.iterable.kind().item()
    item = :unknown(Unknown { ..unknown, options })
    if @world.memory.has_facts {
      item = @traced(
        :unknown(unknown),
        Operation { action: :operator("items"), operands: [source.iterable] },
        repeat.site,
      )
    }

    if unknown.depends_on_reply { @entries.push(:uses_reply(:decides(repeat.source))) }
    @note_unknown_test(repeat.source, origin)
  }

  first_exit = @exits.size
  var start = @take_world(), entries = List<Entry>(), after_round: World? = none, passes = 0
  @doubts.push(Doubt { source: repeat.source, origin })
  loop {
    @exits.truncate(first_exit)
    @world = copy start
    if items is not none { @world.recent.note_next_item(id) }
    changes = @outside_changes()
    leg = @round(repeat, 0, item)
    entries = leg.entries
    next = leg.arrival else break
    after_round = next.world
    earlier = copy start
    start.join(next.world, origin else origin_of(@exits[first_exit..]))
    start.memory.note_repeats(earlier.memory)
    if not start.differs_from(earlier, id, passes + 1) and @outside_changes() == changes { break }

    passes += 1
    if passes == max_passes {
      entries.append(@leg(walker => walker.lose_track(repeat.source)).entries)
      break
    }
  }

  _ = @doubts.pop()
  if items is not none {
    arrival = Arrival { world: start, value: :nothing }
    @exits.push(Exit {
      target: :loop_end,
      arrival,
      source: repeat.source,
      origin,
      is_conditional: true,
    })
  }

  Summary { entries, origin, after_round }
}
