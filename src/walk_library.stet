// Calls of a library, and of the methods of what it gives. Such a call is work for a round of a
// loop, unless it only helps to print something.
part of walk

// What's been learned of the unknown things that calls have given. They go by their origins, which
// is all that memory.home leaves of them.
type Unknowns {
  reaches: Map<Source, Reach> = Map(),                // of the calls that they came from
  owners: Map<Value, Value> = Map(),                  // what a method has taken each out of
  stored_kinds: Map<Value, Map<Text, Kind>> = Map(),  // of what's been put in each, by key
}

fn Walker.use_of(self, at: Application) -> Use {
  if at.result_use is :returned { @frames.last()?.result_use else :other } else { at.result_use }
}

// `callee` is a library's function, or else the owner of the method with this name.
fn Walker.reach_of(self, callee: Value, name: Str, arguments: [Value]) -> Reach {
  if callee is :named(function) and library.reach(function) is :outside { return :outside }

  given = @world.memory.reach(arguments).summary.callables
  if callee is :closure(_) or given.any(each => each is :closure(_) | :class(_)) { return :script }
  if given.any(each => each is :named(other) and library.reach(other) is :outside) {
    return :outside
  }

  match @world.memory.resolve(callee) {
    :named(function) => library.reach(function)
    :unknown(Unknown { origin: some(origin), .. }) =>
      library.method_reach(@unknowns.reaches.get(origin) else :arguments, name)
    else => :script
  }
}

// A call of a function that Python may not be asked to make. `found` is what its operands lead to.
fn Walker.call_unknown_function(
  edit self,
  call: Operation,
  found: memory.Reachable,
  at: Application,
) -> Value {
  :named(function) = call.operands[0] else panic("only a named function is outside")
  if library.converts(function) and @is_in_method() {
    @doubt_check(found.depends_on_reply and found.summary.origin is none, at.source)
  }

  @call_outside(call.operands[0], name_of(call), call.operands[1..], at)
}

// A call of a method of something that a library has made, or of a class that isn't followed.
fn Walker.call_unknown_method(edit self, name: Str, call: Operation, at: Application) -> Value {
  @doubt_operation(call, at.source)
  owner = call.operands[0]
  given = if library.keeps_items(name) { owner.without_split() } else { owner }
  depends_on_reply = @release([given], at.source).depends_on_reply

  // A fact about a `with`'s manager covers entering it.
  unfailing = if name == "__enter__" and @stating.has_worked == at.source {
    copy @mishaps
  } else {
    none
  }

  var result = @call_outside(owner, name, call.operands[1..], at)
  if unfailing is not none { @mishaps = unfailing }
  if edit result is :unknown(unknown) {
    unknown.depends_on_reply = unknown.depends_on_reply or depends_on_reply
    for each in @checks_in([owner]) {
      if each != "__call__" { unknown.checks.push_unique(each) }
    }
  }

  result
}

// The result of a call that only looks at its arguments.
fn Walker.made_from(self, arguments: [Value], source: Source) -> Value {
  :unknown(Unknown {
    origin: source,
    depends_on_reply: @world.memory.reach(arguments).depends_on_reply,
  })
}

// A call of `callee` in Python's library, or of its method if it's what that returned.
fn Walker.call_outside(
  edit self,
  callee: Value,
  name: Str,
  arguments: [Value],
  at: Application,
) -> Value {
  source = at.source
  @call_library(callee, name, arguments, at, (walker, is_work) => {
    if library.is_harmless_method(name) {
      walker.may_fail(any_error, source, source)
      return walker.made_from(arguments, source)
    }

    if library.only_reads(name) {
      callables = walker.world.memory.reach(arguments).summary.callables
      return walker.call_hidden(:nothing, callables, source, is_work)
    }

    var result = walker.call_hidden(:nothing, arguments, source, is_work)
    if library.swallows_errors(name) and edit result is :unknown(unknown) {
      unknown.checks.push("except BaseException")
    }

    if library.makes_parser(name) { :named(library.parser) } else { result }
  })
}

// Makes the call by `call`, which is told whether it's work.
fn Walker.call_library(
  edit self,
  callee: Value,
  name: Str,
  arguments: [Value],
  at: Application,
  call: fn(edit Walker, Bool) -> Value fails Diverted | Refusal,
) -> Value {
  (reach, use) = (@reach_of(callee, name, arguments), @use_of(at))
  is_keeping =
    callee is not :named(_) and (library.changes_receiver(name) or library.changes_own_kind(name))
  is_printing = use is not :other and reach is :arguments | :path and not is_keeping
  gist: List<Text> = if is_printing { gists([callee]) + @gist_of(arguments) } else { [] }
  var result = call(edit self, not is_printing)
  @unknowns.reaches[at.source] = reach
  if edit result is :unknown(unknown) {
    unknown.add_gist(gist)
    if library.copies(name) {
      unknown.checks = Set.of(unknown.checks + @checks_of_instances(arguments)).keys()
    }

    unknown = @library_result(unknown, as_operation(callee, name, arguments, at), reach, at)
  }

  // What it leads to may not be printed on every way, as far as a walk can tell.
  if is_printing and use is :shapes_print {
    @print(Operation { action: :call, operands: [:named("print"), result] }, at)
  }

  result
}

fn as_operation(callee: Value, name: Str, arguments: [Value], at: Application) -> Operation {
  action: Action = if callee is :named(_) { :call } else { :method(name) }

  // The keywords may have been spread, or be for what a property returns.
  has_keywords = not at.keywords.has("**") and at.keywords.size <= arguments.size
  keywords: List<Text> = if has_keywords { at.keywords } else { [] }
  Operation { action, operands: [callee] + arguments, keywords }
}

// Follows the replies and the kinds of value through a call that's just been made.
fn Walker.library_result(
  edit self,
  take result: Unknown,
  call: Operation,
  reach: Reach,
  at: Application,
) -> Unknown {
  @note_library_call(call, reach, result)
  var held = @held_by_library(call, reach, result, is_spread: at.keywords.has("**"))
  if call.operands[0].kind() is :path { held = @held_by_path_call(call, held) }
  @note_kinds(result, call)

  // A library's own search or split is none of a text's.
  is_cut = call.action is :method(name) and library.splits_text(name)
  @described(result, call, held, is_cut)
}

// A copy of an instance isn't followed, but it has the same methods.
fn Walker.checks_of_instances(self, values: [Value]) -> List<Text> {
  classes = @world.memory.reach(values).summary.callables.filter_map(each => class_of(each))
  @checks_in(classes.map(class => Value.class(class))).filter(name => name != "__call__")
}

fn gists(values: [Value]) -> List<Text> {
  values.flat_map(value => if value is :unknown(unknown) { copy unknown.gist } else { [] })
}

// What tells these values from others, once a library has made a text of them.
fn Walker.gist_of(self, values: [Value]) -> List<Text> {
  parts = values + values.flat_map(value => @world.memory.parts(value))
  gists(parts) + parts.filter_map(part => match part {
    :text(text) | :integer(text) | :float(text) => copy text
    :unknown(unknown) => copy unknown.wording else "…"
    else => none
  })
}
