// Context managers. The script's own __exit__ is walked through for each way out of a `with`. A
// library's is assumed to let errors through.
part of walk

type Manager {
  value: Value,
  leave: Application,
  net: Net,  // what it may catch in code that isn't walked through
}

// It's none if the script's own code has no part in leaving the `with`.
fn Walker.own_manager(edit self, block: With) -> Manager? {
  value = @run(block.leave.operands[0])
  checks: List<Text> = if value is :unknown(unknown) { unknown.checks } else { [] }
  var names = checks.filter_map(check => copy try check.strip_prefix("except "))
  if block.may_stack_handler { names.push("BaseException") }
  is_walked = ([value] + functions_in(value)).any(each => each is :instance(_))
  if names.is_empty() and not is_walked and not checks.has("__exit__") { return none }

  may_catch_unknown = names.any(name => may_come_from_library(name))
  Manager {
    value,
    leave: block.leave,
    net: Net { names, may_catch_unknown, has_unknown_class: false },
  }
}

fn Walker.within(edit self, block: With) -> Value {
  manager = @own_manager(block) else return @run(block.body)
  mark = @exits.size
  outer = replace(edit @mishaps, some([]))
  body = @follow(block.body)
  mishaps = replace(edit @mishaps, outer) else panic("it was set above")
  exits = @exits.split_off(mark)

  var origin = origin_of(exits), arrivals = List<Arrival>(), last_entries = List<Entry>()
  for exit in exits {
    leg = @leave_by(exit, manager)
    if exit.target is not :handler(_) { last_entries = leg.entries }
    if leg.arrival is some(swallowed) { arrivals.push(swallowed) }
  }

  for mishap in mishaps {
    arrivals.push(@leave_after(mishap, manager) else continue)
    origin = origin else mishap.origin
  }

  var forks = List<Fork>()
  if not arrivals.is_empty() {
    origin = origin else origin_of(@exits[mark..])
    for edit exit in @exits[mark..] { exit.origin = exit.origin else origin }
    forks.push(Fork { doubt: manager.swallowing(origin), then: [], otherwise: [] })
  }

  if body.arrival is some(normal) {
    @world = normal.world
    leg = @leg(walker => walker.leave(manager, no_error))
    last_entries = leg.entries
    if leg.arrival is some(left) { arrivals.push(Arrival { ..left, value: :nothing }) }
  }

  @entries.append(with_handlers(body.entries, forks) + last_entries)
  @meet(arrivals, origin)
}

fn Manager.swallowing(self, origin: Source?) -> Doubt {
  source = @leave.source
  Doubt {
    source: Source { ..source, text: "{source.text} swallows an error" },
    origin,
    opposite: "{source.text} swallows no error",
  }
}

// What __exit__ is told: the error's class, the error and its traceback.
const no_error: List<Value> = [:nothing, :nothing, :nothing]

fn hidden_error(origin: Source?) -> List<Value> { no_error.map(_ => :unknown(Unknown { origin })) }

// Only Python's own classes go by a name without a module. An OSError's fields depend on its
// arguments.
fn error_details(raised: Raised, source: Source) -> List<Value> {
  var details = hidden_error(source)
  name = raised.classes.first() else return details
  if name.contains(".") { return details }

  details[0] = :named(name)
  if not raised.classes.has("OSError") {
    details[1] = :made(Operation { action: :call, operands: copy details[..2] })
  }

  details
}

fn Walker.leave(edit self, manager: Manager, details: [Value]) -> Value {
  at = manager.leave
  @with_owner(manager.value, "__exit__", at, (walker, owner) => {
    if not walker.owns(owner, "__exit__") {
      walker.doubt_method(owner, "__exit__", at.source)
      return :nothing
    }

    method = walker.get_attribute(owner, "__exit__", at)
    walker.call(Operation { action: :call, operands: [method] + details }, at)
  })
}

// Gives the manager an error, and only returns if that's swallowed. Otherwise `pass_on` is called.
fn Walker.offer(
  edit self,
  manager: Manager,
  classes: [Text],
  details: [Value],
  pass_on: fn(edit Walker) -> Value fails Diverted,
) -> Value {
  source = manager.leave.source
  verdict = @truth(@leave(manager, details), source)
  is_hidden = manager.net.may_catch(classes)
  if not is_hidden and verdict is :bool(is_swallowed) {
    return if is_swallowed { :nothing } else { pass_on(edit self) }
  }

  // The answers have led to an error, and there's no telling what comes of it.
  if @planning is not none and @doubts.is_empty() { @stop(:unfollowable(source)) }

  origin = if is_hidden { some(source) } else { @world.memory.reach([verdict]).summary.origin }
  @fork(manager.swallowing(origin), (walker, is_swallowed) => {
    if is_swallowed { :nothing } else { pass_on(edit walker) }
  })
}

// The leg arrives only if the exit is an error that may be swallowed.
fn Walker.leave_by(edit self, exit: Exit, manager: Manager) -> Leg {
  @world = exit.arrival.world
  if exit.is_conditional {
    @doubts.push(Doubt { source: exit.source, origin: exit.origin })
  }

  leg = @leg(walker => {
    :handler(raised) = exit.target else {
      _ = walker.leave(manager, no_error)
      walker.resume(exit)
    }

    details = error_details(raised, manager.leave.source)
    walker.offer(manager, raised.classes, details, other => other.resume(exit))
  })

  if exit.is_conditional { _ = @doubts.pop() }
  leg
}

// Sends a way on to where it was heading, from here.
fn Walker.resume(edit self, exit: Exit) -> never {
  @exits.push(Exit {
    ..exit,
    arrival: Arrival { ..exit.arrival, world: @take_world() },
    origin: exit.origin else @origin(),
    is_conditional: exit.is_conditional or not @doubts.is_empty(),
  })

  fail Diverted {}
}

// Where the walk gets to, if the mishap may be swallowed.
fn Walker.leave_after(edit self, mishap: Mishap, manager: Manager) -> Arrival? {
  if mishap.classes == attribute_errors {
    @add_mishap(mishap)
    return none
  }

  @world = mishap.world
  source = manager.leave.source
  @doubts.push(Doubt { source, origin: mishap.origin })
  @handling.push(Caught { mishaps: [mishap.classes], is_about_value: false })
  details = hidden_error(mishap.origin.map(_ => source))
  leg = @leg(walker => walker.offer(manager, mishap.classes, details, other => {
    other.add_mishap(Mishap { ..mishap, world: other.take_world() })
    fail Diverted {}
  }))

  _ = @handling.pop()
  _ = @doubts.pop()
  leg.arrival
}
