// Calls of the script's own functions.
part of walk

// These keep a walk short. Past either, a call is treated as code that can't be walked through.
const max_call_depth = 100
const max_effort = 100_000  // calls and rounds of loops

// A call that's being walked through.
type Frame {
  closure: Closure,
  scope: Int,
  steps: List<Step>,
  questions_met: Int,  // before the call
  may_retry: Bool,     // false once the map has seen that a call of itself does more than ask again
  result_use: Use,
  opening: List<Int>? = none,        // the sites of its first question
  recursions: List<InnerCall> = [],  // the calls of itself that the map has met
}

type InnerCall { world: World, arguments: Map<Text, Value>, is_retry: Bool }

fn Walker.define(self, function: Size, take defaults: List<Value>) -> Value {
  is_always_same = @scope == module_scope and defaults.is_empty()
  made_at = outline.turns(if is_always_same { [] } else { @steps })
  :closure(Closure { function, scope: @scope, defaults, made_at })
}

// Gives each parameter its value, or returns none if the call doesn't fit.
fn Walker.match_arguments(
  edit self,
  parameters: Parameters,
  defaults: [Value],
  call: Operation,
) -> Map<Text, Value>? {
  positional = call.positional()[1..]
  count = min(positional.size, parameters.positional.size)
  names = parameters.positional + parameters.keyword_only
  var values = Map<Text, Value>(), extra = Map<Value, Value>()
  for at in 0..count { values[names[at]] = positional[at] }
  for at, keyword in call.keywords {
    if values.has(keyword) { return none }
    value = call.keyword_values()[at]
    if names.has(keyword) { values[keyword] = value } else { extra[:text(keyword)] = value }
  }

  for at, name in parameters.defaulted { _ = values.get_or_insert(name, defaults[at]) }
  if values.size < names.size { return none }

  match parameters.rest {
    some(rest) => values[rest] = :tuple(copy positional[count..])
    none => if count < positional.size { return none }
  }

  match parameters.extra {
    some(name) => values[name] = :object(@new_record(extra.keys(), extra.values()))
    none => if not extra.is_empty() { return none }
  }

  values
}

fn Walker.call_closure(
  edit self,
  closure: Closure,
  operation: Operation,
  at: Application,
) -> Value {
  if closure.bound is [owner] {
    receiver =
      @stand_in(owner, Unknown { origin: if @planning is none { none } else { at.source } })
    unbound = Closure { ..closure, bound: [] }
    operands = [Value.closure(unbound), receiver] + operation.operands[1..]
    return @call_closure(
      unbound,
      Operation { action: :call, operands, keywords: copy operation.keywords },
      at,
    )
  }

  script = @script
  function = script.functions[closure.function]
  @effort += 1
  if function.body is none or @frames.size >= max_call_depth or @effort > max_effort {
    return @call_hidden(operation.operands[0], operation.operands[1..], at.source)
  }

  arguments = @match_arguments(function.parameters, closure.defaults, operation)
    else @throw(error("TypeError", "wrong arguments for {function.name}()"), at.source)

  // A function that calls itself asks the same questions again, as a loop does. The calls in
  // between are a part of the round that it leaves, so the next round makes them afresh.
  var steps = @steps
    + [Step { site: at.site, function: closure.function, round: 1, made_at: closure.made_at }]
  same = @frames.find_last_where(
    frame => frame.closure == closure and @steps.first_items(frame.steps.size) == frame.steps
  )
  if same is some(earlier) {
    steps = copy @frames[earlier].steps
    if function.restarts { @retrying.spent_scopes.add(@frames[earlier].scope) }
    if @planning is none {
      edit frame = @frames[earlier]
      is_retry = frame.may_retry
        and (@retrying.questions_met == frame.questions_met + 1 and not @world.recent.has_kept
          or frame.opening is some(sites) and @world.recent.would_start_over(sites))
      frame.recursions.push(InnerCall { world: @world, arguments, is_retry })
      @entries.push(:recursion(Recursion { name: function.name, steps, is_retry }))
      return :unknown(Unknown {})
    }

    if @uncertainty() is not none {
      return @call_hidden(operation.operands[0], operation.operands[1..], at.source)
    }

    steps[steps.size - 1].round += 1
  }

  mark = @exits.size
  use = @use_of(at)
  leg = if @planning is none {
    @map_call(closure, steps, arguments, use)
  } else {
    @enter(closure, steps, arguments, use).0
  }

  @entries.push(:call(Call { name: function.name, entries: leg.entries }))
  @land(mark, :caller, leg.arrival)
}

// Walks a function's body. Its `return`s are left among the exits.
fn Walker.enter(
  edit self,
  closure: Closure,
  steps: [Step],
  arguments: Map<Text, Value>,
  result_use: Use,
  may_retry: Bool = true,
) -> (Leg, List<InnerCall>) {
  script = @script
  function = script.functions[closure.function]
  scope = if function.makes_closures { @scope_for_closures(steps) } else { @new_id() }
  @world.memory.scopes[scope] = Scope { parent: closure.scope }
  for name, value in arguments { @bind(scope, name, value) }

  mark = @exits.size
  outer_steps = replace(edit @steps, copy steps)
  outer_scope = replace(edit @scope, scope)
  @frames.push(Frame {
    closure,
    scope,
    steps: copy steps,
    questions_met: @retrying.questions_met,
    may_retry,
    result_use,
  })

  if function.restarts {
    @retrying.rounds.push(Round { site: steps[steps.size - 1].site, first_id: scope })
  }

  var leg = @follow(function.body else panic("the caller has checked"))
  if function.restarts { _ = @retrying.rounds.pop() }
  finished = @frames.pop() else panic("it was pushed")
  if function.makes_closures and finished.recursions.is_empty() {
    @retrying.spent_scopes.add(scope)
  }

  @scope = outer_scope
  @steps = outer_steps

  if not function.makes_closures {
    if edit leg.arrival is some(arrival) { _ = arrival.world.memory.scopes.swap_remove(scope) }
    for edit exit in @exits[mark..] { _ = exit.arrival.world.memory.scopes.swap_remove(scope) }
  }

  (leg, finished.recursions)
}

// If the function calls itself, this walks it again with whatever a call of it changes taken as
// unknown, until one walk stands for all of the calls.
fn Walker.map_call(
  edit self,
  closure: Closure,
  steps: [Step],
  take arguments: Map<Text, Value>,
  use: Use,
) -> Leg {
  mark = @exits.size
  id = @next_id
  var passes = 0, may_retry = true, first_wording: Text? = none
  loop {
    var start = copy @world
    (leg, inner_calls) = @enter(closure, steps, arguments, use, may_retry)
    passes += 1
    if inner_calls.is_empty() or passes == max_passes { return leg }

    wording = outline.askings(leg.entries).first()?.full_wording()
    if passes == 1 { first_wording = wording }
    earlier = copy start
    earlier_arguments = copy arguments
    if leg.arrival is some(arrival) { start.join(arrival.world, none) }
    for exit in @exits[mark..] { start.join(exit.arrival.world, none) }
    for call in inner_calls {
      start.join(call.world, none)
      for name, edit value in arguments {
        widen(edit value, call.arguments[name], edit start.memory)
      }
    }

    start.memory.note_repeats(earlier.memory)
    pass = Pass { earlier: earlier.memory, loop_id: id, number: passes }
    if not start.memory.has_changed_in(pass)
        and not start.recent.has_new_complaint(earlier.recent)
        and arguments.all(
          (name, value) => start.memory.is_like(value, earlier_arguments[name], pass)
        ) {
      retries_hold = inner_calls.all(call => {
        not call.is_retry
          or wording == first_wording
            and @asks_again(call.world, walker => walker.enter(closure, steps, arguments, use).0)
      })

      if retries_hold { return leg }
      may_retry = false
    }

    @exits.truncate(mark)
    @world = start
  }
}

// A text keeps its first wording, since it may be the prompt that names a question.
fn widen(edit argument: Value, other: Value, edit memory: Memory) {
  wording: Text? = match argument {
    :text(text) => text
    :unknown(unknown) => unknown.wording
    else => none
  }

  argument = memory.either(argument, other, none)
  if edit argument is :unknown(unknown) { unknown.wording = wording }
}

// A call of a function that isn't known, such as one that a reply picks from a dict.
fn Walker.call_any(
  edit self,
  callables: [Value],
  origin: Source?,
  operation: Operation,
  at: Application,
) -> Value {
  [callable, ..] = callables else {
    function = Value.unknown(Unknown { origin, checks: @checks_in(operation.operands[..1]) })
    arguments = operation.operands[1..]
    return @call_library(function, "__call__", arguments, at, (walker, is_work) => {
      walker.call_hidden(function, arguments, at.source, is_work)
    })
  }

  chosen = Operation {
    action: :call,
    keywords: copy operation.keywords,
    operands: [@stand_in(callable, Unknown { origin })] + operation.operands[1..],
  }

  if callables.size == 1 and origin is none { return @call(chosen, at) }

  name: Text = match callable {
    :closure(closure) => @script.functions[closure.function].name
    :class(class) | :instance(Instance { class, .. }) => @class_name(class)
    :named(full_name) => full_name
    else => panic("nothing else is callable")
  }

  source = Source { ..at.source, text: "{at.source.text} calls {name}" }
  @fork(Doubt { source, origin }, (walker, holds) => {
    if holds {
      walker.call(chosen, at)
    } else {
      walker.call_any(callables[1..], origin, operation, at)
    }
  })
}

// A call of code that isn't walked through, which may call any function that it's given. `function`
// is None unless it may be the script's.
fn Walker.call_hidden(
  edit self,
  function: Value,
  arguments: [Value],
  source: Source,
  is_work: Bool = true,
) -> Value {
  (own, given) = (@checks_in([function]), @checks_in(arguments))
  may_refuse = own.has("__call__")
    or @checks_in(@world.memory.reach(arguments).summary.callables).has("__call__")
  made = @release([function] + arguments, source)
  if may_refuse {
    @doubt_check(made.depends_on_reply or not made.held.is_empty(), source)
  }

  if is_work { @world.recent.note_work() }
  @unknowns.reaches[source] = :script
  @may_fail(any_error, source, source)
  checks = Set.of(own.filter(name => name != "__call__") + given).keys()
  :unknown(Unknown { ..made, checks })
}

// Hands values to code that isn't walked through, which may change them or call them, now or later.
// Returns what that code may make of them.
fn Walker.release(edit self, values: [Value], source: Source) -> ignorable Unknown {
  var depends_on_reply = @world.memory.reach(values).depends_on_reply
  var held = @world.memory.held(values)
  var callables = @world.memory.forget(values, source).callables, at = 0
  while at < callables.size {
    reached: List<Value> = match callables[at] {
      :closure(closure) => @expose(copy closure)
      :class(id) => @classes[id].order.flat_map(each => [
        Value.object(each),
        :closure(@classes[each].definition),
      ])
      :instance(instance) => @hooks(callables[at], instance.class)
      else => []
    }

    if @world.memory.reach(reached).depends_on_reply { depends_on_reply = true }
    forgotten = @world.memory.forget(reached, source)
    held.extend(forgotten.held)
    for each in forgotten.callables { callables.push_unique(each) }
    at += 1
  }

  names = callables.filter_map(each => if each is :named(name) { copy name } else { none })
  takes_reply = not @world.has_asked and callables.any(each => {
    each is :closure(closure)
      and @script.functions[closure.function].effects.commands.any(line => shell.line_reads(line))
  })

  if takes_reply or names.any(name => library.role(name) is :asks | :unfollowable) {
    _ = @lose_track(source)
  }

  if names.any(name => library.exits(name)) {
    doubt = Doubt { source: Source { ..source, text: "{source.text} exits" }, origin: source }
    _ = @fork(doubt, (walker, exits) => {
      if exits { walker.throw(clean_exit(), source) }
      :nothing
    })
  }

  Unknown { origin: source, depends_on_reply, held: unkeyed(held) }
}

fn clean_exit() -> Raised {
  Raised { classes: ["SystemExit", "BaseException"], message: "", is_clean_exit: true }
}

// Marks the variables that a function uses as open to it from now on, and returns what it can
// reach.
fn Walker.expose(edit self, closure: Closure) -> List<Value> {
  script = @script
  effects = script.functions[closure.function].effects
  var reached = closure.defaults + effects.library_names.map(name => Value.named(name))
  for variable in effects.reads + effects.writes {
    edit scope = @world.memory.scope(@world.memory.outer_scope(closure.scope, variable.hops))
    scope.exposed.add(variable.name)
    if effects.writes.has(variable) { scope.volatile.add(variable.name) }
    if scope.variables.get(variable.name) is some(value) {
      reached.push(value)
    } else if variable.is_builtin {
      reached.push(:named(variable.name))
    }
  }

  reached
}
