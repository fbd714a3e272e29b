// A fact states nothing once the script has changed the thing itself. So a plan with facts notes
// each change, and traces each unknown value to where it was read from.
part of walk

// A value may be any of `spots`. It's the script's own if it comes from what the script has set.
type Trace { spots: List<Spot> = [], is_own: Bool = false }

// What a stated expression has come across: the ids of changes, and any test of the script's own.
type Sight { changes: List<Int> = [], has_own_test: Bool = false }

// A stated list or dict, or one that's inside it. All from one use of a fact have the same `first`.
type StandIn { spots: List<Spot>, first: Int }

type Tracing {
  traces: Map<Int, Trace> = Map(),  // by the unknown value's id
  changes: Changes = Changes(),
  stored: Map<Int, Set<(Text?, Value)>> = Map(),  // all that each object has had, with its key
  sight: Sight? = none,
  stand_ins: Map<Int, StandIn> = Map(),
}

// What an operation does to one of its operands. With no keys, it may be to all of it.
type Touch {
  owner: Value,
  keys: List<Text> = [],
  gives_part: Bool = false,  // whether its result is the owner, or is in it
  is_change: Bool = false,
  stored: List<Value> = [],
}

fn texts(values: [Value]) -> List<Text> {
  values.filter_map(value => if value is :text(text) { copy text } else { none })
}

// Makes `os.getenv("HOME")` a call, where `os.environ.get("HOME")` is left as a method.
fn as_call(action: Action, operands: [Value]) -> Operation {
  if action is :method(name)
      and operands[0] is :named(module_name)
      and not module_name.contains(".") {
    return Operation {
      action: :call,
      operands: [Value.named("{module_name}.{name}")] + operands[1..],
    }
  }

  Operation { action, operands: copy operands }
}

fn touch_of(operation: Operation) -> Touch? {
  rest = operation.operands.last_items(max(operation.operands.size - 1, 0))
  match (operation.action, operation.operands[..]) {
    (:attribute("__dict__"), [owner]) => Touch { owner, gives_part: true }
    (:attribute(name), [owner]) => Touch { owner, keys: [name], gives_part: true }
    (:operator("getitem"), [owner, key]) => Touch {
      owner,
      keys: texts(rest),
      gives_part: key is not :made(_),
    }
    (:operator("in"), [key, owner]) => Touch { owner, keys: texts([key]) }
    (:operator("items" | "unpack"), [owner, ..]) => Touch { owner, gives_part: true }
    (:operator("setitem" | "overwrite" | "delitem"), [owner, key, ..]) => Touch {
      owner,
      keys: texts([key]),
      is_change: true,
      stored: copy rest[1..],
    }
    (:operator(name), [owner, more])
      if operators.changes_operand(name)
        and more is not :integer(_) | :float(_) | :text(_) => Touch {
          owner,
          gives_part: true,
          is_change: true,
          stored: [more],
        }
    (:method("get"), [owner, ..]) => Touch { owner, keys: texts(rest), gives_part: true }
    (:method("pop" | "setdefault"), [owner, ..]) => Touch {
      owner,
      keys: texts(rest.first_items(1)),
      gives_part: true,
      is_change: true,
      stored: copy rest,
    }
    (:method(name), [owner, ..])
      if library.changes_receiver(name) or library.changes_own_kind(name) => Touch {
        owner,
        is_change: true,
        stored: copy rest,
      }
    (:method("__enter__" | "items" | "values"), [owner])
      | (:call, [:named("enumerate" | "iter" | "next" | "reversed"), owner, ..]) => Touch {
        owner,
        gives_part: true,
      }
    (:call, [:named("getattr" | "hasattr"), owner, key, ..]) => Touch {
      owner,
      keys: texts([key]),
      gives_part: true,
    }
    (:call, [:named("setattr" | "delattr"), owner, key, ..]) => Touch {
      owner,
      keys: texts([key]),
      is_change: true,
      stored: copy rest[2..],
    }
    (:call, [:named("os.getenv"), key, ..]) => Touch {
      owner: :named("os.environ"),
      keys: texts([key]),
    }
    (:call, [:named(name), owner, ..]) if library.changes_argument(name) => Touch {
      owner,
      is_change: true,
    }
    else => none
  }
}

fn object_of(value: Value) -> Int? {
  match value {
    :object(id) => id
    :instance(instance) => instance.fields
    :class(id) => id
    else => none
  }
}

// It has no spots for a value whose contents are known.
fn Walker.trace_of(self, value: Value) -> Trace {
  match value {
    :unknown(unknown) => {
      var all = unknown.may_be.map(each => @trace_of(each))
      if unknown.id is some(id) {
        all.push(@tracing.traces.get(id) else Trace { spots: [Spot { root: :made(id) }] })
      }

      Trace {
        spots: Set.of(all.flat_map(each => each.spots)).keys(),
        is_own: all.any(each => each.is_own),
      }
    }
    :named(name) => {
      words = name.split('.').map(word => copy word)
      spot = Spot { root: :imported(words[0]), keys: copy words[1..] }
      owner = Spot { ..spot, keys: copy spot.keys.first_items(max(spot.keys.size - 1, 0)) }
      Trace {
        spots: [spot],
        is_own: not spot.keys.is_empty()
          and @tracing.changes.affecting([owner], spot.keys).any(mark => mark.is_own),
      }
    }
    else => {
      id = object_of(value) else return Trace {}
      if @world.memory.objects.get(id)?.value is not some(:unknown(_)) { return Trace {} }
      Trace { spots: @tracing.stand_ins.get(id)?.spots else [Spot { root: :made(id) }] }
    }
  }
}

// Reads these keys of a value, or all of it. Returns whether that finds anything of the script's
// own.
fn Walker.look_at(edit self, value: Value, keys: [Text] = []) -> Bool {
  trace = @trace_of(value)
  marks = @tracing.changes.affecting(trace.spots, keys)
  if edit @tracing.sight is some(sight) { sight.changes.extend(marks.filter_map(mark => mark.id)) }
  trace.is_own or marks.any(mark => mark.is_own)
}

// Where a part of the value may be. That includes wherever the script has put it in from.
fn Walker.spots_in(self, owner: Value, key: Text?) -> List<Spot> {
  spots = @trace_of(owner).spots
  var found = spots.map(spot => if key is some(name) { spot.child(name) } else { spot })
  ids = spots.filter_map(spot => if spot.root is :made(id) { id } else { none })
  for id in ids + [object_of(owner)].filter_map(each => each) {
    for (under, value) in @tracing.stored.get(id) else continue {
      if under is none or key is none or under == key { found.append(@trace_of(value).spots) }
    }
  }

  Set.of(found).keys()
}

// Whether the result comes from the operands alone, as opposed to from a file or a program.
fn Walker.only_computes(self, operation: Operation) -> Bool {
  match (operation.action, operation.operands[0]) {
    (:call, :named(name)) => name == "os.getenv" or name != "open" and not @is_gap(:named(name))
    (:call, _) => false
    (:method(name), _) => library.reads_receiver(name) or not @is_gap(:named("str.{name}"))
    else => true
  }
}

// Gives an id and a trace to the result of an operation, if it's a new unknown value.
fn Walker.traced(edit self, take result: Value, operation: Operation, site: Int) -> Value {
  touch = touch_of(operation)
  var is_own = touch is some(each)
    and (each.gives_part or not each.is_change)
    and @look_at(each.owner, each.keys)
  for operand in operation.operands {
    if operand != touch?.owner and @look_at(operand) { is_own = true }
  }

  if not is_anonymous(result) { return result }

  id = @id_at(site)
  var spots = List<Spot>()
  if touch is some(each) and each.gives_part {
    index: Text? = match (operation.action, operation.operands[..]) {
      (:operator("getitem"), [_, :integer(digits)]) => digits
      else => none
    }

    spots = @spots_in(each.owner, each.keys.first() else index)
  }

  if spots.is_empty() { spots.push(Spot { root: :made(id) }) }
  @tracing.traces[id] = Trace { spots, is_own: is_own and @only_computes(operation) }
  with_id(result, id)
}

fn Walker.traced_truth(edit self, value: Value, source: Source) -> Value {
  result = @truth(value, source)
  if result is :bool(_) or not @world.memory.has_facts { return result }

  if @look_at(value) and edit @tracing.sight is some(sight) { sight.has_own_test = true }
  @traced(result, Operation { action: :operator("truth"), operands: [value] }, 0)
}

fn Walker.apply_traced(edit self, operands: [Value], at: Application) -> Value {
  operation = as_call(at.action, operands)
  first_id = @next_id
  stand_ins = operands
    .filter_map(each => object_of(each))
    .filter(id => @tracing.stand_ins.has(id) and @world.memory.object(id) is not :unknown(_))
  result = @traced(@apply_to(operands, at), operation, at.site)
  if touch_of(operation) is some(touch) and touch.is_change { @note_change(touch, at.source) }

  // A library that's given one may have changed it.
  for id in stand_ins.filter(id => @world.memory.object(id) is :unknown(_)) {
    stated = copy @tracing.stand_ins[id]
    @change_outside(stated.spots, none, stated.first, at.source)
  }

  if result is :object(id) and id >= first_id {
    match copy @world.memory.object(id) {
      :dict(keys, items) => for position, key in keys {
        @change_object(id, texts([key]).first(), [items[position]])
      }
      :list(items) | :set(items) => @change_object(id, none, items)
      :unknown(_) | :defaults(_, _, _) => {}
    }
  }

  result
}

fn Walker.note_change(edit self, touch: Touch, source: Source) {
  key = copy touch.keys.first()
  id = object_of(touch.owner)
    else return @change_outside(@trace_of(touch.owner).spots, key, none, source)
  if copy @tracing.stand_ins.get(id) is some(stated) {
    return @change_outside(stated.spots, key, stated.first, source)
  }

  @change_object(id, key, touch.stored)
  @drop_stand_ins(Change { spot: Spot { root: :made(id) }, key }, none, source)
}

// `through` is the `first` of the stand-in that it's made through, if there is one.
fn Walker.change_outside(edit self, spots: [Spot], key: Text?, through: Int?, source: Source) {
  for spot in spots {
    id = @new_id()
    @tracing.changes.add(Change { spot, key }, Mark { id, is_own: true })
    @drop_stand_ins(Change { spot, key }, through, source)
  }
}

// A stated list or dict is out of date once the thing is changed by some other way.
fn Walker.drop_stand_ins(edit self, change: Change, through: Int?, source: Source) {
  for id, stated in @tracing.stand_ins {
    if stated.first != through
        and stated.spots.any(spot => change.affects(spot, []))
        and @world.memory.objects.has(id) {
      _ = @world.memory.forget([:object(id)], source)
    }
  }
}

// This matters if the object is ever forgotten. A fact may state a list or dict that the script
// builds from something unknowable, but not a part of it that may be from a reply.
fn Walker.change_object(edit self, id: Int, key: Text?, stored: [Value]) {
  for value in stored.flat_map(each => memory.aliases(each)) {
    @tracing.stored.get_or_insert(id, Set()).add((copy key, value))
  }

  is_forgotten = @world.memory.object(id) is :unknown(_)
  if not is_forgotten and not @world.has_asked and @stating.summarizing is none { return }

  is_certain = @doubts.is_empty() and not stored.any(value => @is_gap(value))
  is_own = is_certain and (is_forgotten or key is not none and @world.has_asked)
    or @has_part_of_reply(stored + stored.flat_map(value => @world.memory.parts(value)))
  mark = Mark {
    id: if is_forgotten or @stating.summarizing is not none { @new_id() } else { none },
    is_own,
  }

  @tracing.changes.add(Change { spot: Spot { root: :made(id) }, key }, mark)
}

fn Walker.has_part_of_reply(self, values: [Value]) -> Bool {
  planning = @planning else return false
  values.any(value => {
    (:text(part) | :integer(part)) = value else return false
    not part.is_empty()
      and planning.route.replies.any(each => each.reply.lower_ascii().contains(part.lower_ascii()))
  })
}

// A stated list or dict takes the place of something that the script may have other ways to.
fn Walker.stand_in_for(edit self, spots: [Spot], stated: Value, first: Int) {
  if stated is :object(id) {
    @tracing.stand_ins[id] = StandIn { spots: copy spots, first }
  }

  keys: List<Value> = if stated is :object(id) and @world.memory.object(id) is :dict(names, _) {
    names
  } else {
    []
  }

  for at, part in @world.memory.parts(stated)[keys.size..] {
    if part is not :object(_) | :tuple(_) { continue }
    key: Text = if keys.get(at) is some(:text(name) | :integer(name)) { name } else { "{at}" }
    @stand_in_for(spots.map(spot => spot.child(key)), part, first)
  }
}

// If a round changes something, a fact that it used may not hold for the next.
fn Walker.outside_changes(self) -> Int {
  if @stating.summarizing is some(summary) {
    @tracing.changes.count_since(summary.first_id)
  } else {
    0
  }
}

// What one stated expression has come across, so has any that it's in.
fn Walker.end_sight(edit self, take outer: Sight?) -> Sight {
  sight = replace(edit @tracing.sight, outer) else panic("it was started")
  if edit @tracing.sight is some(rest) {
    rest.changes.extend(sight.changes)
    rest.has_own_test = rest.has_own_test or sight.has_own_test
  }

  sight
}
