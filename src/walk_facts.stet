// Facts. A stated expression is walked like any other, so its questions are asked and code that
// can't be followed stops the plan. The fact then only fills in what that walk couldn't tell.
part of walk

type Stating {
  has_worked: Source? = none,                // the latest stated expression, if its fact was used
  unmapped_error: Source? = none,            // a stated one that the map assumes away
  arguments: Map<(Int, Int), Text> = Map(),  // as Python shows them, by depth of calls and id
  summarizing: Summarizing? = none,
}

// The ways on which an expression has failed, or may have.
type Failures { mishaps: List<Mishap>, thrown: List<Exit>, checks: List<OpenCheck>, stop: Stop? }

fn Failures.is_empty(self) -> Bool {
  @thrown.is_empty()
    and @checks.is_empty()
    and @stop is none
    and @mishaps.all(mishap => mishap.classes == attribute_errors)
}

fn Walker.fact(self, form: Form) -> Outcome? {
  (try @planning?.route.machine.facts.get(form.expression)).outcome
}

fn Walker.run_stated(edit self, stated: Stated) -> Value {
  forms = stated.forms.filter(form => @fact(form) is not none)
  if forms.is_empty() { return @run(stated.node) }

  depth = @frames.size
  for argument in forms.flat_map(form => form.arguments) {
    _ = @stating.arguments.swap_remove((depth, argument.id))
  }

  snapshots = forms.map(form => @snapshot(form))
  (mark, first_check) = (@exits.size, @checks.open.size)
  (outer, outer_stop) = (replace(edit @mishaps, some([])), @checks.held_stop.take())
  (first_id, outer_sight) = (@next_id, replace(edit @tracing.sight, Sight {}))
  leg = @follow(stated.node)
  @entries.append(leg.entries)
  failures = Failures {
    mishaps: replace(edit @mishaps, outer) else panic("it was set above"),
    thrown: @exits.split_off(mark),
    checks: @checks.open.split_off(first_check),
    stop: replace(edit @checks.held_stop, outer_stop),
  }

  Arrival { world, value } = leg.arrival else {
    _ = @end_sight(outer_sight)
    @pass_on(failures)
    fail Diverted {}
  }

  @world = world
  @stating.has_worked = none
  is_own = @look_at(value)
  sight = @end_sight(outer_sight)
  if not is_own and not sight.has_own_test and (not failures.is_empty() or @has_gaps(value)) {
    last_change = sight.changes.filter(id => id < first_id).max()
    for at, form in forms {
      snapshot = Snapshot { ..copy snapshots[at], last_change }
      if not @has_arguments(form) or not @holds_for(form, snapshot) { continue }
      told = @told_value(form, value, stated.source) else continue
      @pin(form, snapshot)
      @use_fact(form, failures, stated.source)
      return told
    }
  }

  @pass_on(failures)
  value
}

fn Walker.run_argument(edit self, id: Int, node: NodeId) -> Value {
  value = @run(node)
  if @repr(value) is some(text) { @stating.arguments[(@frames.size, id)] = text }
  value
}

fn Walker.has_arguments(self, form: Form) -> Bool {
  form.arguments.all(
    each => @stating.arguments.get((@frames.size, each.id)) is some(text) and each.shown.has(text)
  )
}

fn Walker.pass_on(edit self, failures: Failures) {
  for mishap in failures.mishaps { @add_mishap(mishap) }
  @exits.extend(failures.thrown)
  @checks.open.extend(failures.checks)
  stop = failures.stop else return
  if @tracing.sight is none { @stop_after(stop.replies, stop.obstacle) }
  @checks.held_stop = @checks.held_stop else stop
}

// It's none if the fact is at odds with what's known of the value.
fn Walker.told_value(edit self, form: Form, value: Value, source: Source) -> Value? {
  some(:gives(literal)) = @fact(form) else return value
  stated = @operate("literal", [:text(literal)], source)
  if @fits(value, stated) { @fill(value, stated) } else { none }
}

fn Walker.use_fact(edit self, form: Form, failures: Failures, source: Source) {
  outcome = @fact(form) else panic("only the machine's own forms are tried")
  edit planning = @planning else panic("only a plan has facts")
  planning.route.note_fact(form.expression, source.line)
  if outcome is :raises(classes) { @fail_as_stated(classes, failures, source) }

  // To end the script isn't to fail.
  if outcome is :works {
    @exits.append(failures.thrown.filter(exit => exit.target.is_clean_exit()))
  }

  @stating.has_worked = source
}

// The error comes from wherever in the expression it may, which has to be after all its questions.
fn Walker.fail_as_stated(edit self, classes: [Text], failures: Failures, source: Source) -> never {
  var arrivals = List<Arrival>()
  for mishap in failures.mishaps {
    if mishap.classes.is_empty() or mishap.classes.has(classes[0]) {
      arrivals.push(Arrival { world: mishap.world, value: :nothing })
    }
  }

  for exit in failures.thrown {
    if exit.target is :handler(raised)
        and (raised.classes.is_empty() or raised.classes.has(classes[0])) {
      arrivals.push(exit.arrival)
    }
  }

  if arrivals.is_empty() or not may_come_from_library(classes[0]) {
    @stating.unmapped_error = source
  }

  asked = @world.replies
  if not arrivals.is_empty() { _ = @meet(arrivals, source) }
  if @world.replies < asked {
    line =
      (@planning else panic("only a plan has facts")).route.replies[@world.replies].question.line
    @stop(:unknowable(line, source))
  }

  @throw(Raised { classes: copy classes, message: "", is_clean_exit: false }, source)
}

// Whether nothing is known of the value, as with os.getcwd() or sys.argv.
fn Walker.is_gap(self, value: Value) -> Bool {
  match @world.memory.resolve(value) {
    :unknown(_) => true
    :named(name) => (name.contains(".") or name == "__file__")
      and library.role(name) is :other
      and plainly(Operation { action: :operator("truth"), operands: [value] }) is none
    else => false
  }
}

fn Walker.has_gaps(self, value: Value) -> Bool {
  found = @world.memory.reach([value])
  found.has_unknown or found.summary.callables.any(each => @is_gap(each))
}

// Pairs up the parts of two tuples, lists or dicts. It's none if their shapes differ.
fn Walker.paired(self, value: Value, stated: Value) -> List<(Value, Value)>? {
  (mine, theirs): (List<Value>, List<Value>) = match (value, stated) {
    (:tuple(items), :tuple(others)) => (copy items, copy others)
    (:object(id), :object(other)) => match (@world.memory.object(id), @world.memory.object(other)) {
      (:list(_), :list(_)) => (@world.memory.parts(value), @world.memory.parts(stated))
      (:dict(keys, items), :dict(names, others)) if keys.size == names.size =>
        (copy items, keys.filter_map(key => copy others[try names.find(key)]))
      else => return none
    }
    else => return none
  }

  if mine.size != theirs.size { return none }
  List.filled_by(mine.size, at => (mine[at], theirs[at]))
}

// Whether the stated value agrees with all that's known.
fn Walker.fits(self, value: Value, stated: Value) -> Bool {
  // The script may have set it to one of a few texts, such as a reply or a default.
  if value is :unknown(unknown)
      and not unknown.options.is_empty()
      and unknown.options.all(option => option is :text(_) | :nothing)
      and not unknown.options.has(stated) {
    return false
  }

  if @is_gap(value) {
    trace = @trace_of(value)
    return not trace.is_own
      and not @tracing.changes.affecting(trace.spots, []).any(mark => mark.is_own)
  }

  value == stated
    or @paired(value, stated) is some(pairs) and pairs.all(((part, other)) => @fits(part, other))
}

// A list or a dict is filled in place, since the script may have other names for it.
fn Walker.fill(edit self, value: Value, stated: Value) -> Value {
  if @is_gap(value) {
    @stand_in_for(@trace_of(value).spots, stated, @new_id())
    return stated
  }

  var parts = List<Value>()
  for (part, other) in @paired(value, stated) else return value { parts.push(@fill(part, other)) }
  :object(id) = value else return :tuple(parts)
  filled: Object = if @world.memory.object(id) is :dict(keys, _) {
    :dict(keys, parts)
  } else {
    :list(parts)
  }

  @world.memory.objects[id] = Frozen.of(filled)
  value
}
