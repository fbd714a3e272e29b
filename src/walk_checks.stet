// Checks of a reply. If one depends on something that isn't followed, the plan stops, even where no
// question comes after it. In a method, an enum or a parser, any failure is taken for a check.
//
// A reply gets to a check in one of two degrees. A value *depends on* it if it had any part in the
// value, as in `os.path.exists(reply)`. A value *holds* it if the reply itself may still be in
// there, as in `copy.copy(reply)`. Neither can stand in for the other. Treating what only depends
// on a reply as if it held one would stop at `open(reply).read().split()[1]`, and watching only
// what holds one would miss a condition on that file.
part of walk

// A check in plain code that may raise one of these classes. It stops a plan that nothing else
// does.
type OpenCheck { classes: List<Text>, stop: Stop }

type Checks {
  // What's outside the script, and decides a check of a reply or has been tested with a reply.
  deciders: Set<Source> = Set(),
  tested_with_reply: Set<Source> = Set(),
  open: List<OpenCheck> = [],
  held_stop: Stop? = none,  // It's waiting for the end of a stated expression.
}

fn Walker.is_in_method(self) -> Bool {
  @frames.any(frame => @script.functions[frame.closure.function].is_method)
}

// A check fails here, so whatever outside the script decides that the walk gets here decides it.
fn Walker.note_check(edit self) {
  @checks.deciders.extend(@doubts.filter_map(doubt => doubt.origin))
  @checks.deciders.extend(@exits.filter_map(exit => exit.origin))
}

// A method may leave it to its caller to fail, by what it returns.
fn Walker.note_verdict(edit self, origin: Source?) {
  if origin is some(source) and @is_in_method() { @checks.deciders.add(source) }
}

// A method that fails because it couldn't save something is no more a check than the saving is.
fn Walker.fail_in_method(edit self, raised: Raised, source: Source) {
  if @handling.last() is some(caught)
      and caught.raised.is_empty()
      and not caught.is_about_value
      and not raised.classes.has("ValueError") {
    @may_fail(raised.classes, source, @origin())
    fail Diverted {}
  }

  @note_check()
}

fn Walker.note_unknown_test(edit self, source: Source, origin: Source?) {
  if origin is some(outside) and @questions.uses_reply(:decides(source)) {
    @checks.tested_with_reply.add(outside)
  }
}

// The conditions around a test of a reply decide whether it's made.
fn Walker.note_known_test(edit self, source: Source) {
  if @planning is none or @doubts.is_empty() or not @questions.uses_reply(:decides(source)) {
    return
  }

  for edit doubt in @doubts { doubt.depends_on_reply = true }
}

fn Walker.is_with_reply(self, origin: Source?) -> Bool {
  origin is some(outside) and @checks.tested_with_reply.has(outside)
}

fn is_deliberate(raised: Raised, source: Source) -> Bool {
  raised.classes.has("SystemExit") or source.text.starts_with("raise")
}

// Here a library's call is assumed not to fail, so nor is a handler that only it leads to.
fn Walker.fail_in_plain_code(edit self, raised: Raised, source: Source) {
  if @planning is none or @handling.any(caught => caught.raised.is_empty()) { return }

  @note_known_test(source)
  if @doubts.any(doubt => doubt.depends_on_reply or @is_with_reply(doubt.origin))
      or is_deliberate(raised, source) and @exits.any(exit => @is_with_reply(exit.origin)) {
    @note_check()
  }
}

fn Walker.open_check(edit self, classes: [Text], source: Source) {
  stop = Stop { obstacle: :unfollowable(source), replies: @certain_replies() }
  @checks.open.push(OpenCheck { classes: copy classes, stop })
}

// In a stated expression, the stop waits to see whether the fact tells what came of the check.
fn Walker.stop_at_check(edit self, source: Source) {
  if @tracing.sight is none {
    _ = @lose_track(source)
    return
  }

  @checks.held_stop = @checks.held_stop
    else Stop { obstacle: :unfollowable(source), replies: @certain_replies() }
}

// A check can't be followed here. The map says if it's of a reply, and then a plan stops.
fn Walker.doubt_check(edit self, is_of_reply: Bool, source: Source) {
  if @planning is none and is_of_reply
      or @planning is not none and @questions.is_unfollowable(source) {
    @stop_at_check(source)
  }
}

// The ways in which an operation may fail on an operand.
type Hazard = conversion | lookup | division | too_few

// The operations that may fail on a reply. `hazards` has the position of each operand that one may
// fail on. Scripts check a reply by the usual ones on purpose.
table Check   | is_usual: Bool | hazards: List<(Size, Hazard)> | errors: List<Text> {
  conversion  | true           | [(1, :conversion)]            | conversion_errors
  enum_value  | true           | [(1, :lookup)]                | conversion_errors
  item        | true           | [(0, :too_few), (1, :lookup)] | lookup_errors
  text_index  | true           | [(0, :conversion)]            | conversion_errors
  index       | true           | [(1, :lookup)]                | conversion_errors
  search      | false          | [(1, :lookup)]                | conversion_errors
  removal     | false          | [(1, :lookup)]                | lookup_errors
  division    | false          | [(1, :division)]              | operator_errors
  unpacking   | false          | [(0, :too_few)]               | conversion_errors
  match_group | false          | [(0, :too_few)]               | no_match_errors
}

fn check_of(operation: Operation) -> Check? {
  match (operation.action, operation.operands[..]) {
    (:call, [:named(name), _, ..]) if library.converts(name) => :conversion
    (:call, [owner, _]) if is_enum(owner) => :enum_value
    (:operator("getitem"), [_, key]) if key is not :made(_) => :item
    (:method("index"), [_, :text(_)]) => :text_index
    (:method("index"), [_, key]) if key is not :made(_) => :index
    (:method("index" | "remove"), [_, _]) => :search
    (:method("pop") | :operator("delitem"), [_, _]) => :removal
    (:operator("floordiv" | "ifloordiv" | "itruediv" | "truediv"), [_, _]) => :division
    (:operator("unpack"), _) => :unpacking
    (:method("group" | "groupdict" | "groups"), _) => :match_group
    else => none
  }
}

// For an operation whose result isn't known. Any check is doubted if an operand holds a reply. A
// usual one, like anything that's done with an enum, is also doubted if it only depends on one.
fn Walker.doubt_operation(edit self, operation: Operation, source: Source) {
  check = check_of(operation)
  if check?.is_usual == true or operation.operands is [owner, _, ..] and is_enum(owner) {
    @doubt_dependent_operand(operation, source)
  }

  if check is some(found) { @doubt_holding_operands(operation, found, source) }
}

// The reply may be known here, where the table or the function that checks it isn't.
fn Walker.doubt_dependent_operand(edit self, operation: Operation, source: Source) {
  origin = @world.memory.reach(operation.operands).summary.origin
  is_outside = operation.action is not :call and operation.operands[0] is :named(_)
    or origin is some(outside) and not library.has_every_key(outside.text)
  depends_on_reply = @world.memory.reach(operation.operands[1..2]).depends_on_reply
  if @is_in_method() or is_enum(operation.operands[0]) {
    @doubt_check(is_outside and depends_on_reply, source)
  } else if @planning is none {
    table = @world.memory.reach(operation.operands[..1]).summary.origin?.text else ""
    if depends_on_reply and not library.has_every_key(table) {
      @entries.push(:uses_reply(:decides(source)))
    }
  } else if is_outside
      and operation.action is :operator("getitem")
      and operation.operands is [:named(_) | :unknown(_), :text(_) | :integer(_)]
      and @questions.uses_reply(:decides(source))
      and not @is_no_check(operation) {
    @open_check(lookup_errors, source)
  }
}

// Here it's the reply that a plan has lost track of.
fn Walker.doubt_holding_operands(edit self, operation: Operation, check: Check, source: Source) {
  for (at, hazard) in check.hazards {
    if @planning is none and @is_exposed(operation, at, hazard) {
      @entries.push(:uses_reply(@use_as_operand(at, source)))
    }

    if not @map_had_reply(at, source) or @is_no_check(operation) { continue }

    lost = @unknown_parts(operation.operands[at])
    if @world.memory.held(lost).any(each => each.key is none)
        and not @works_for_options(operation, at) {
      @doubt_lost(lost, check.errors, source)
    }
  }
}

fn Walker.use_as_operand(self, position: Int, source: Source) -> ReplyUse {
  calls = @steps.filter(step => step.function is not none).map(step => step.site)
  :is_operand(position, source, calls)
}

// The map notes it if a reply may be anywhere in the value, which is this operand at `source`.
fn Walker.note_held(edit self, value: Value, position: Int, source: Source) {
  if @planning is none and not @world.memory.held([value]).is_empty() {
    @entries.push(:uses_reply(@use_as_operand(position, source)))
  }
}

// Whether this is a plan, and its map noted that a reply may be in the operand.
fn Walker.map_had_reply(self, position: Int, source: Source) -> Bool {
  @planning is not none and @questions.uses_reply(@use_as_operand(position, source))
}

// The value and its items, as far as they're unknown.
fn Walker.unknown_parts(self, value: Value) -> List<Value> {
  memory = @world.memory
  ([value] + memory.parts(value)).filter(each => memory.resolve(each) is :unknown(_))
}

// A plan has lost track of what's checked here, and it may be a reply.
fn Walker.doubt_lost(edit self, lost: [Value], classes: [Text], source: Source) {
  @checks.tested_with_reply.add(@world.memory.reach(lost).summary.origin else source)
  @open_check(classes, source)
}

// Whether the map has a reply in the operand, of a kind that the operation may fail on.
fn Walker.is_exposed(self, operation: Operation, at: Size, hazard: Hazard) -> Bool {
  memory = @world.memory
  if hazard is :too_few {
    return operation.operands[at] is :unknown(unknown) and unknown.maker is :cutting
  }

  held = memory.held([operation.operands[at]]).filter(each => each.key is none)
  if hazard is :conversion { return held.any(each => not each.is_number) }
  if held.is_empty() { return false }

  // A table that replies have filled is mostly read by its own keys.
  table = operation.operands[0]
  hazard is :division
    or memory.resolve(table) is not :unknown(unknown)
    or memory.held([table]).is_empty() and not library.has_every_key(unknown.origin?.text else "")
}

// Whether the operation works for each value that its operand may be, if those can be listed.
fn Walker.works_for_options(self, operation: Operation, at: Size) -> Bool {
  :unknown(unknown) = operation.operands[at] else return false
  not unknown.options.is_empty() and unknown.options.all(option => {
    var tried = copy operation
    tried.operands[at] = option
    objects = @world.memory.objects_in(@world.memory.reach(tried.operands))
    Python.compute(tried, objects, @next_id) is :known(_, _)
  })
}

// Whether a plan can see that the operation works, whatever reply is in it.
fn Walker.is_no_check(self, operation: Operation) -> Bool {
  is_join(operation)
    or operation.action is :operator("getitem")
      and operation.operands
        is [:unknown(Unknown { maker: :separating(split), .. }), :integer("0" | "-1")]
      and not @world.memory.changed_splits.any(each => each.may_be(split))
}
