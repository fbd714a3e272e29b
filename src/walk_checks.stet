// Checks of a reply. If one depends on something that isn't followed, the plan stops, even where no
// question comes after it. In a method, an enum or a parser, any failure is taken for a check.
part of walk

const conversion_errors: List<Text> = [
  "ArithmeticError", "ValueError", "decimal.InvalidOperation", "Exception", "BaseException",
]

// A check in plain code that may raise one of these classes. It stops a plan that nothing else
// does.
type OpenCheck { classes: List<Text>, stop: Stop }

fn Walker.is_in_method(self) -> Bool {
  @frames.any(frame => @script.functions[frame.closure.function].is_method)
}

// A check fails here, so whatever outside the script decides that the walk gets here decides it.
fn Walker.note_check(edit self) {
  @checked.extend(@doubts.filter_map(doubt => doubt.origin))
  @checked.extend(@exits.filter_map(exit => exit.origin))
}

// A method may leave it to its caller to fail, by what it returns.
fn Walker.note_verdict(edit self, origin: Source?) {
  if origin is some(source) and @is_in_method() { @checked.add(source) }
}

// A method that fails because it couldn't save something is no more a check than the saving is.
fn Walker.fail_in_method(edit self, raised: Raised, source: Source) {
  if @handling.last() is some(caught)
      and caught.raised.is_empty()
      and not caught.is_about_value
      and not raised.classes.has("ValueError") {
    @may_fail(raised.classes, source, @origin())
    fail Diverted {}
  }

  @note_check()
}

fn Walker.note_unknown_test(edit self, source: Source, origin: Source?) {
  if origin is some(outside) and @questions.uses_reply(:decides(source)) {
    @with_reply.add(outside)
  }
}

// The conditions around a test of a reply decide whether it's made.
fn Walker.note_known_test(edit self, source: Source) {
  if @planning is none or @doubts.is_empty() or not @questions.uses_reply(:decides(source)) {
    return
  }

  for edit doubt in @doubts { doubt.has_reply = true }
}

fn Walker.is_with_reply(self, origin: Source?) -> Bool {
  origin is some(outside) and @with_reply.has(outside)
}

fn is_deliberate(raised: Raised, source: Source) -> Bool {
  raised.classes.has("SystemExit") or source.text.starts_with("raise")
}

// Here a library's call is assumed not to fail, so nor is a handler that only it leads to.
fn Walker.fail_in_plain_code(edit self, raised: Raised, source: Source) {
  if @planning is none or @handling.any(caught => caught.raised.is_empty()) { return }

  @note_known_test(source)
  if @doubts.any(doubt => doubt.has_reply or @is_with_reply(doubt.origin))
      or is_deliberate(raised, source) and @exits.any(exit => @is_with_reply(exit.origin)) {
    @note_check()
  }
}

fn Walker.open_check(edit self, classes: [Text], source: Source) {
  stop = Stop { obstacle: :unfollowable(source), replies: @certain_replies() }
  @open_checks.push(OpenCheck { classes: copy classes, stop })
}

// The operand that an operation would fail on, if it's the kind that scripts check a reply by.
fn checked_operand(operation: Operation) -> Value? {
  match (operation.action, operation.operands[..]) {
    (:call, [:named(name), operand, ..]) if library.converts(name) => operand
    (_, [owner, key, ..]) if is_enum(owner) => key
    (:operator("getitem"), [_, key]) | (:method("index"), [_, key]) if key is not :made(_) => key
    else => none
  }
}

// For an operation whose result isn't known. Only the map can tell whether a reply goes into it.
fn Walker.doubt_result(edit self, operation: Operation, source: Source) {
  operand = checked_operand(operation) else return
  origin = @world.memory.reach(operation.operands).summary.origin
  is_outside = operation.action is not :call and operation.operands[0] is :named(_)
    or origin is some(outside) and not library.has_every_key(outside.text)
  has_reply = @world.memory.reach([operand]).has_reply
  if @is_in_method() or is_enum(operation.operands[0]) {
    @doubt_check(is_outside and has_reply, source)
  } else if @planning is none {
    table = @world.memory.reach(operation.operands[..1]).summary.origin?.text else ""
    if has_reply and not library.has_every_key(table) {
      @entries.push(:uses_reply(:decides(source)))
    }
  } else if is_outside
      and operation.action is :operator("getitem")
      and operation.operands is [:named(_) | :unknown(_), :text(_) | :integer(_)]
      and @questions.uses_reply(:decides(source))
      and not @is_no_check(operation) {
    @open_check(lookup_errors, source)
  }
}

// In a stated expression, the stop waits to see whether the fact tells what came of the check.
fn Walker.stop_at_check(edit self, source: Source) {
  if @tracing.sight is none {
    _ = @lose_track(source)
    return
  }

  @held_stop = @held_stop else Stop { obstacle: :unfollowable(source), replies: @certain_replies() }
}

// A check can't be followed here. The map says if it's of a reply, and then a plan stops.
fn Walker.doubt_check(edit self, is_of_reply: Bool, source: Source) {
  if @planning is none and is_of_reply
      or @planning is not none and @questions.is_unfollowable(source) {
    @stop_at_check(source)
  }
}

fn Walker.use_as_operand(self, position: Int, source: Source) -> ReplyUse {
  calls = @steps.filter(step => step.function is not none).map(step => step.site)
  :is_operand(position, source, calls)
}

// The map notes it if a reply may be anywhere in the value, which is this operand at `source`.
fn Walker.note_held(edit self, value: Value, position: Int, source: Source) {
  if @planning is none and not @world.memory.held([value]).is_empty() {
    @entries.push(:uses_reply(@use_as_operand(position, source)))
  }
}

// Whether this is a plan, and its map noted that a reply may be in the operand.
fn Walker.map_had_reply(self, position: Int, source: Source) -> Bool {
  @planning is not none and @questions.uses_reply(@use_as_operand(position, source))
}

// The value and its items, as far as they're unknown.
fn Walker.unknown_parts(self, value: Value) -> List<Value> {
  memory = @world.memory
  ([value] + memory.parts(value)).filter(each => memory.resolve(each) is :unknown(_))
}

// A plan has lost track of what's checked here, and it may be a reply.
fn Walker.doubt_lost(edit self, lost: [Value], classes: [Text], source: Source) {
  @with_reply.add(@world.memory.reach(lost).summary.origin else source)
  @open_check(classes, source)
}

// The ways in which an operation may fail on an operand.
type Hazard = conversion | lookup | division | too_few

fn hazards(operation: Operation) -> List<(Size, Hazard)> {
  match (operation.action, operation.operands[..]) {
    (:call, [:named(name), _, ..]) if library.converts(name) => [(1, :conversion)]
    (:call, [owner, _]) if is_enum(owner) => [(1, :lookup)]
    (:operator("getitem"), [_, key]) if key is not :made(_) => [(0, :too_few), (1, :lookup)]
    (:method("index"), [_, :text(_)]) => [(0, :conversion)]
    (:method("index" | "pop" | "remove") | :operator("delitem"), [_, _]) => [(1, :lookup)]
    (:operator("floordiv" | "ifloordiv" | "itruediv" | "truediv"), [_, _]) => [(1, :division)]
    (:operator("unpack") | :method("group" | "groupdict" | "groups"), _) => [(0, :too_few)]
    else => []
  }
}

fn errors_of(hazard: Hazard, operation: Operation) -> List<Text> {
  match (hazard, operation.action) {
    (:division, _) => operator_errors
    (:too_few, :method(_)) => ["AttributeError", "Exception", "BaseException"]
    (_, :operator("getitem" | "delitem") | :method("pop")) => lookup_errors
    else => conversion_errors
  }
}

// Whether the map has a reply in the operand, of a kind that the operation may fail on.
fn Walker.is_exposed(self, operation: Operation, at: Size, hazard: Hazard) -> Bool {
  memory = @world.memory
  if hazard is :too_few {
    return operation.operands[at] is :unknown(unknown) and unknown.is_split
  }

  held = memory.held([operation.operands[at]]).filter(each => each.key is none)
  if hazard is :conversion { return held.any(each => not each.is_number) }
  if held.is_empty() { return false }

  // A table that replies have filled is mostly read by its own keys.
  table = operation.operands[0]
  hazard is :division
    or memory.resolve(table) is not :unknown(unknown)
    or memory.held([table]).is_empty() and not library.has_every_key(unknown.origin?.text else "")
}

// Whether the operation works for each value that its operand may be, if those can be listed.
fn Walker.works_for_options(self, operation: Operation, at: Size) -> Bool {
  :unknown(unknown) = operation.operands[at] else return false
  not unknown.options.is_empty() and unknown.options.all(option => {
    var tried = copy operation
    tried.operands[at] = option
    objects = @world.memory.objects_in(@world.memory.reach(tried.operands))
    Python.compute(tried, objects, @next_id) is :known(_, _)
  })
}

// Whether a plan can see that the operation works, whatever reply is in it.
fn Walker.is_no_check(self, operation: Operation) -> Bool {
  is_join(operation)
    or operation.action is :operator("getitem")
      and operation.operands is [:unknown(Unknown { split: some(split), .. }), :integer("0" | "-1")]
      and not @world.memory.changed_splits.any(each => each.may_be(split))
}

// For an operation whose result isn't known.
fn Walker.doubt_lost_replies(edit self, operation: Operation, source: Source) {
  for (at, hazard) in hazards(operation) {
    if @planning is none and @is_exposed(operation, at, hazard) {
      @entries.push(:uses_reply(@use_as_operand(at, source)))
    }

    if not @map_had_reply(at, source) or @is_no_check(operation) { continue }

    lost = @unknown_parts(operation.operands[at])
    if @world.memory.held(lost).any(each => each.key is none)
        and not @works_for_options(operation, at) {
      @doubt_lost(lost, errors_of(hazard, operation), source)
    }
  }
}
