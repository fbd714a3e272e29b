// A fact only holds for the values that its variables have when the route first uses it. To tell
// one unknown value from another, a plan with facts gives each an id.
part of walk

// The values of an expression's own variables, and of those that its functions read, with each list
// or dict spelled out. One is none if it can't be told from other values.
type Snapshot {
  own: List<Value>?,
  behind: Map<Holder, List<Value>?>,
  last_change: Int? = none,  // to anything unknown that the expression reads
}

// What a fact holds for, once it has been used. Its own variables may match any of `own`.
type Pin { own: List<List<Value>>, behind: Map<Holder, List<Value>?>, last_change: Int? }

// If the ways first use it for different values, there's no telling which it's about.
fn Pin.join(edit self, other: Pin) {
  @own.retain(values => other.own.has(values))
  if @behind != other.behind or @last_change != other.last_change { @own.clear() }
}

// The rounds of a loop that one walk stands for. Ids from `first_id` on stand for many values, and
// go by their sites, so that the walk settles.
type Summarizing { first_id: Int, ids: Map<Int, Int> = Map() }

fn is_anonymous(value: Value) -> Bool { value is :unknown(Unknown { id: none, .. }) }

fn with_id(take value: Value, id: Int) -> Value {
  if edit value is :unknown(unknown) { unknown.id = id }
  value
}

fn Walker.id_at(edit self, site: Int) -> Int {
  id = @new_id()
  if edit @stating.summarizing is some(summary) { summary.ids.get_or_insert(site, id) } else { id }
}

fn Walker.identify(edit self, take value: Value) -> Value {
  if not is_anonymous(value) or not @world.memory.has_facts or @stating.summarizing is not none {
    return value
  }

  with_id(value, @new_id())
}

// Where ways meet, a variable or a field that they disagree on gets a value of its own.
fn Walker.identify_all(edit self) {
  if not @world.memory.has_facts or @stating.summarizing is not none { return }

  var id = @next_id
  for _, edit scope in @world.memory.scopes {
    for _, edit value in scope.variables {
      if is_anonymous(value) { value = with_id(value, id) }
      id += 1
    }
  }

  for record in @world.memory.records.keys() {
    :dict(names, values) = @world.memory.object(record) else continue
    if not values.any(value => is_anonymous(value)) { continue }
    named = List.filled_by(values.size, at => {
      if is_anonymous(values[at]) { with_id(values[at], id + at) } else { values[at] }
    })

    id += named.size
    @world.memory.objects[record] = Frozen.of(:dict(names, named))
  }

  @next_id = id
}

fn Walker.is_varying(self, id: Int) -> Bool {
  @stating.summarizing is some(summary) and id >= summary.first_id
}

fn Walker.peek(self, variable: Variable, from: Int) -> Value {
  scope = @world.memory.scope(@world.memory.outer_scope(from, variable.hops))
  if scope.volatile.has(variable.name) { return :unknown(Unknown {}) }
  scope.variables.get(variable.name) else :nothing
}

// The rest of a dict or an instance doesn't matter to `row["path"]` or `self.path`.
fn Walker.accessed(self, access: Access) -> Value {
  var value = @peek(access.variable, @scope)
  for key in access.keys {
    (:object(id) | :instance(Instance { fields: some(id), .. })) = value else break
    :dict(keys, items) = @world.memory.object(id) else break
    value = items[keys.find(:text(key)) else break]
  }

  value
}

// It's none if any of the values can't be told from another.
fn Walker.spelled_out(self, roots: [Value]) -> List<Value>? {
  var found = List<Value>(), waiting = roots.reversed(), seen = Set<Int>()
  while waiting.pop() is some(value) {
    var parts = @world.memory.parts(value)
    match value {
      :unknown(unknown) => {
        if @is_varying(try unknown.id) { return none }
        found.push(:unknown(Unknown { id: copy unknown.id }))
        parts.clear()
      }
      :object(id) if seen.has(id) or @world.memory.object(id) is :unknown(_) => {
        if @is_varying(id) { return none }
        found.push(value)
        parts.clear()
      }
      :object(id) => {
        seen.add(id)
        found.push(
          :named(
            "{if @world.memory.object(id) is :dict(_, _) { "dict" } else { "list" }} of {parts.size}"
          )
        )
      }
      else => found.push(value)
    }

    waiting.append(parts.reversed())
  }

  found
}

fn Walker.snapshot(self, form: Form) -> Snapshot {
  roots = form.variables.map(access => @accessed(access))
  var behind = Map<Holder, List<Value>?>(), functions = copy roots, at = 0
  while at < functions.size {
    if copy functions[at] is :closure(closure) {
      for variable in @script.functions[closure.function].effects.reads {
        value = @peek(variable, closure.scope)
        scope = @world.memory.outer_scope(closure.scope, variable.hops)
        behind[Holder { scope, name: variable.name }] = @spelled_out([value])
        if value is :closure(_) { functions.push_unique(value) }
      }
    }

    at += 1
  }

  Snapshot { own: @spelled_out(roots), behind }
}

// `now` is from before the expression was walked.
fn Walker.holds_for(self, form: Form, now: Snapshot) -> Bool {
  if now.last_change is some(id) and @is_varying(id) { return false }

  pin = @world.pins.get(form.expression)
    else return @stating.summarizing is none
      or now.own is not none and now.behind.all((_, each) => each is not none)

  now.own is some(values)
    and pin.own.has(values)
    and pin.last_change == now.last_change
    and pin.behind.all((holder, each) => each is not none and now.behind.get(holder) == some(each))
}

// What the expression's own functions change doesn't give it other values, and nor does handing a
// list to the library.
fn Walker.pin(edit self, form: Form, before: Snapshot) {
  after = @snapshot(form)
  behind = before.behind.filter((holder, each) => after.behind.get(holder) == some(each))
  edit pin = @world.pins.get_or_insert(form.expression, Pin {
    own: [],
    behind,
    last_change: before.last_change,
  })

  first = before.own else return
  pin.own.push_unique(first)
  if after.own is some(values)
      and values.any(value => value is :object(_) and not first.has(value)) {
    pin.own.push_unique(values)
  }
}
