// Checks of a reply that a method, an enum or a parser makes. If one depends on something that
// isn't followed, the plan stops, even where no question comes after it.
part of walk

fn Walker.is_in_method(self) -> Bool {
  @frames.any(frame => @script.functions[frame.closure.function].is_method)
}

// A check fails here, so whatever outside the script decides that the walk gets here decides it.
fn Walker.note_check(edit self) {
  @checked.extend(@doubts.filter_map(doubt => doubt.origin))
  @checked.extend(@exits.filter_map(exit => exit.origin))
}

// A method may leave it to its caller to fail, by what it returns.
fn Walker.note_verdict(edit self, origin: Source?) {
  if origin is some(source) and @is_in_method() { @checked.add(source) }
}

// A method that fails because it couldn't save something is no more a check than the saving is.
fn Walker.fail_in_method(edit self, raised: Raised, source: Source) {
  if @handling.last() is some(caught)
      and caught.raised.is_empty()
      and not caught.is_about_value
      and not raised.classes.has("ValueError") {
    @may_fail(raised.classes, source, @origin())
    fail Diverted {}
  }

  @note_check()
}

// The operand that an operation would fail on, if it's the kind that scripts check a reply by.
fn checked_operand(operation: Operation) -> Value? {
  match (operation.action, operation.operands[..]) {
    (:call, [:named(name), operand, ..]) if library.converts(name) => operand
    (_, [owner, key, ..]) if is_enum(owner) => key
    (:operator("getitem"), [_, key]) | (:method("index"), [_, key]) if key is not :made(_) => key
    else => none
  }
}

// For an operation whose result isn't known. Only the map can tell whether a reply goes into it.
fn Walker.doubt_result(edit self, operation: Operation, source: Source) {
  operand = checked_operand(operation) else return
  if not @is_in_method() and not is_enum(operation.operands[0]) { return }

  origin = @world.memory.reach(operation.operands).summary.origin
  is_outside = operation.action is not :call and operation.operands[0] is :named(_)
    or origin is some(outside) and not library.has_every_key(outside.text)
  @doubt_check(is_outside and @world.memory.reach([operand]).has_reply, source)
}

// A check can't be followed here. The map says if it's of a reply, and then a plan stops.
fn Walker.doubt_check(edit self, is_of_reply: Bool, source: Source) {
  if @planning is none and is_of_reply
      or @planning is not none and @questions.is_unfollowable(source) {
    _ = @lose_track(source)
  }
}
