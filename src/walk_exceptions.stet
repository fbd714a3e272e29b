// Exceptions. One that the script is known to raise is an exit, like a `return`. One that a call or
// an unknown value might raise is a mishap. Almost any line could have one, so a mishap only counts
// once a handler or a `finally` meets it. One that nothing catches ends the script, and can't
// reorder its questions.
part of walk

// `classes` are those whose handlers may catch it.
type Mishap { classes: List<Text>, world: World, origin: Source? }

// What a handler is dealing with.
type Caught { raised: List<Raised> = [], mishaps: List<List<Text>> = [], is_about_value: Bool }

const any_error: List<Text> = []
const name_errors: List<Text> = ["UnboundLocalError", "NameError", "Exception", "BaseException"]

// An attribute is seldom missing, unless the script is looking out for just that.
const attribute_errors: List<Text> = ["AttributeError"]

// A handler for one of these is looking out for a bad value, and not for a full disk.
const value_errors: List<Text> = ["IndexError", "KeyError", "LookupError", "ValueError"]

const conversion_errors: List<Text> = [
  "ArithmeticError", "ValueError", "decimal.InvalidOperation", "Exception", "BaseException",
]

// What comes of reading a match that wasn't found.
const no_match_errors: List<Text> = ["AttributeError", "Exception", "BaseException"]

const lookup_errors: List<Text> = [
  "IndexError", "KeyError", "LookupError", "Exception", "BaseException",
]

const operator_errors: List<Text> = [
  "ArithmeticError", "IndexError", "KeyError", "LookupError", "OverflowError", "TypeError",
  "ZeroDivisionError", "Exception", "BaseException",
]

fn Walker.may_fail(edit self, classes: [Text], source: Source, origin: Source?) {
  if @mishaps is none { return }
  blamed = if @planning is none { origin } else { origin else source }
  world = World { ..@world, mishap: source }
  @add_mishap(Mishap { classes: copy classes, world, origin: blamed })
}

// For one of Python's own operations, whose result isn't known.
fn Walker.may_fail_in(edit self, action: Action, source: Source, origin: Source?) {
  match action {
    :operator(name) if operators.only_inspects(name) => {}
    :operator("unpack" | "items" | "good_items") | :call | :method(_) =>
      @may_fail(any_error, source, origin)
    :operator(_) => @may_fail(operator_errors, source, origin)
    :attribute(_) => @may_fail(attribute_errors, source, origin)
  }
}

fn Walker.add_mishap(edit self, take mishap: Mishap) {
  edit mishaps = @mishaps else return
  edit same =
    mishaps.first_where(other => other.classes == mishap.classes) else return mishaps.push(mishap)

  same.origin = same.origin else mishap.origin
  same.world.join(mishap.world, same.origin)
}

fn unknown_error(source: Source) -> Raised {
  Raised { classes: any_error, message: source.text, is_clean_exit: false }
}

fn Walker.raise(edit self, node: NodeId?, source: Source) -> never {
  if node is some(exception) {
    value = @run(exception)

    // An error's own methods aren't walked through.
    @release(
      @world.memory.reach([value]).summary.callables.filter(each => each is :closure(_)),
      source,
    )
    _ = @operate("raise", [value], source)
    @throw(unknown_error(source), source)
  }

  caught = @handling.last() else @throw(error("RuntimeError", "nothing to raise again"), source)
  for classes in caught.mishaps { @may_fail(classes, source, @origin()) }
  first = caught.raised.first() else fail Diverted {}
  is_known = caught.raised.all(each => each.classes == first.classes)
  @throw(if is_known { first } else { unknown_error(source) }, source)
}

// A code that isn't known is taken for success, unless it's how a handler reports an error.
fn Walker.exit_with(edit self, code: Value, message: Str, source: Source) -> never {
  reports_error = code is :unknown(_)
    and @handling.any(caught => caught.raised.any(raised => not raised.is_clean_exit))
  is_clean_exit = not code.is_failure() and not reports_error
  if is_clean_exit
      and code is :unknown(Unknown { origin: some(origin), .. })
      and @checks.tested_with_reply.has(origin) {
    @open_check(["SystemExit", "BaseException"], origin)
  }

  @throw(Raised { ..clean_exit(), message, is_clean_exit }, source)
}

// As parser.error(message) or parser.exit(status) does.
fn Walker.exit_by_parser(edit self, name: Str, call: Operation, source: Source) -> never {
  status = call.keyword("status") else call.positional().get(1) else :integer("0")
  code: Value = if name.ends_with(".error") { :integer("2") } else { status }
  if code.is_failure() { @note_check() }
  @exit_with(code, printed_line(Operation { action: :call, operands: [:nothing, code] }), source)
}

// The classes that a handler names.
type Net {
  names: List<Text>,
  may_catch_unknown: Bool,
  has_unknown_class: Bool,  // one that's only chosen as the script runs
}

fn Net.catches_all(self) -> Bool { @names.has("Exception") or @names.has("BaseException") }

fn Net.names_any(self, classes: [Text]) -> Bool { classes.any(class => @names.has(class)) }

fn Net.may_catch(self, classes: [Text]) -> Bool {
  @has_unknown_class or if classes.is_empty() { @may_catch_unknown } else { @names_any(classes) }
}

// Nobody is at the keyboard.
fn may_come_from_library(class: Str) -> Bool {
  class is not "KeyboardInterrupt" | "EOFError" | "SystemExit"
}

// The handler's classes are worked out in the current world.
fn Walker.net(edit self, handler: Handler) -> Net {
  classes = @run(handler.classes)
  names = @world.memory.parts(@operate("class_names", [classes], handler.source))
    .map(name => if name is :text(text) { copy text } else { panic("the operator gives texts") })

  // The script's own classes only come from its own code.
  exposed = @world.memory.scope(module_scope).exposed
  may_catch_unknown = names.any(name => match name.strip_prefix("__main__.") {
    some(own) => exposed.has(own)
    none => may_come_from_library(name)
  })

  has_unknown_class = @world.memory.reach([classes]).has_unknown
  Net { names, may_catch_unknown, has_unknown_class }
}

// What has come out of a `try`'s body, and no handler so far has certainly caught.
type Uncaught { thrown: List<Exit>, mishaps: List<Mishap>, checks: List<OpenCheck> }

fn Uncaught.any_world(self) -> World? {
  if @thrown.first() is some(exit) { exit.arrival.world } else { @mishaps.first()?.world }
}

// Walks a handler, if anything may reach it. It's known to be reached if `is_only_way` says that
// the body's one way out is an exception, and the handler names that.
fn Walker.handle(
  edit self,
  handler: Handler,
  edit uncaught: Uncaught,
  is_only_way: Bool,
) -> (Doubt, Leg)? {
  @world = try uncaught.any_world()
  net = @net(handler) catch Diverted {} { return none }
  var caught = Caught { is_about_value: net.names_any(value_errors) }
  var arrivals = List<Arrival>()
  var origin: Source? = none
  var is_known = false
  for exit in take replace(edit uncaught.thrown, []) {
    :handler(raised) = exit.target else panic("only exceptions are here")
    if net.may_catch(raised.classes) {
      caught.raised.push(raised)
      arrivals.push(exit.arrival)
      origin = origin else exit.origin
      if net.names_any(raised.classes) or net.catches_all() and raised.classes.is_empty() {
        is_known = is_only_way
        continue
      }
    }

    uncaught.thrown.push(exit)
  }

  for mishap in uncaught.mishaps {
    if not net.may_catch(mishap.classes) { continue }
    caught.mishaps.push(mishap.classes)
    arrivals.push(Arrival { world: mishap.world, value: :nothing })
    origin = origin else mishap.origin
  }

  if arrivals.is_empty() { return none }
  if net.catches_all() {
    uncaught.mishaps.retain(mishap => not net.may_catch(mishap.classes))
  }

  if caught.is_about_value { @note_verdict(origin) }
  doubt = Doubt { source: handler.source, origin, opposite: handler.opposite }
  if not is_known { @doubts.push(doubt) }
  @handling.push(caught)
  mark = @exits.size
  leg = @leg(walker => {
    _ = walker.meet(arrivals, origin)
    walker.run(handler.body)
  })

  _ = @handling.pop()
  if not is_known { _ = @doubts.pop() }
  if leg.arrival is not none or @exits[mark..].any(exit => not exit.target.is_failure()) {
    uncaught.checks.retain(check => not net.may_catch(check.classes))
  }

  (doubt, leg)
}

// Takes the exceptions out of the exits from `start` to `end`.
fn Walker.take_thrown(edit self, start: Int, end: Int) -> List<Exit> {
  var thrown = List<Exit>()
  for at, exit in take @exits.split_off(start) {
    if start + at < end and exit.target is :handler(_) {
      thrown.push(exit)
    } else {
      @exits.push(exit)
    }
  }

  thrown
}

fn Walker.attempt(edit self, attempt: Attempt) -> Value {
  start = @exits.size
  outer = replace(edit @mishaps, some([]))
  first_check = @checks.open.size
  Leg { arrival, entries: body_entries } = @follow(attempt.body)
  checks = @checks.open.split_off(first_check)
  mishaps = replace(edit @mishaps, outer) else panic("it was set above")
  end = @exits.size
  is_only_way = arrival is none and end == start + 1

  var arrivals = List<Arrival>(), entries = body_entries
  if take arrival is some(normal) {
    @world = normal.world
    leg = @follow(attempt.otherwise)
    entries.append(leg.entries)
    if leg.arrival is some(finished) { arrivals.push(finished) }
  }

  var origin = origin_of(@exits[start..]), forks = List<Fork>()
  var uncaught = Uncaught { thrown: @take_thrown(start, end), mishaps, checks }
  for handler in attempt.handlers {
    (doubt, leg) = @handle(handler, edit uncaught, is_only_way) else continue
    origin = origin else doubt.origin
    forks.push(Fork { doubt, then: leg.entries, otherwise: [] })
    if leg.arrival is some(handled) { arrivals.push(handled) }
  }

  @checks.open = @checks.open[..first_check] + uncaught.checks + @checks.open[first_check..]
  @exits.append(take uncaught.thrown)
  for edit exit in @exits[start..] { exit.origin = exit.origin else origin }
  for mishap in take uncaught.mishaps { @add_mishap(mishap) }
  @entries.append(with_handlers(entries, forks))
  @meet(arrivals, origin)
}

// The handlers are shown after the body's last question or `raise`, as alternatives to the rest of
// it.
fn with_handlers(take entries: List<Entry>, handlers: [Fork]) -> List<Entry> {
  last = entries.find_last_where(entry => {
    outline.any_within([entry], inner => inner is :question(_) | :retry(_) | :jump(:raises))
  })

  var rest = entries.split_off((last else -1) + 1)
  for fork in reverse handlers { rest = [:fork(Fork { ..fork, otherwise: rest })] }
  entries + rest
}

// Every way out of the body goes through `final`, and then on to where it was heading.
fn Walker.cleanup(edit self, body: NodeId, final: NodeId) -> Value {
  mark = @exits.size
  outer = replace(edit @mishaps, some([]))
  leg = @follow(body)
  @entries.append(leg.entries)
  mishaps = replace(edit @mishaps, outer) else panic("it was set above")
  exits = @exits.split_off(mark)

  for mishap in mishaps { @clean_up_after(mishap, final) }

  var arrivals = exits.map(exit => Arrival { world: exit.arrival.world, value: :nothing })
  if leg.arrival is some(arrival) { arrivals.push(arrival) }
  _ = @meet(arrivals, origin_of(exits))
  _ = @run(final)
  for exit in exits {
    @exits.push(Exit { ..exit, arrival: Arrival { ..exit.arrival, world: @world } })
  }

  if leg.arrival is none { fail Diverted {} }
  :nothing
}

fn Walker.clean_up_after(edit self, mishap: Mishap, final: NodeId) {
  @world = mishap.world
  if mishap.origin is some(source) { @doubts.push(Doubt { source, origin: source }) }
  leg = @follow(final)
  if mishap.origin is not none { _ = @doubts.pop() }
  if leg.arrival is some(arrival) { @add_mishap(Mishap { ..mishap, world: arrival.world }) }
}
