// The script's variables and objects at one point of a walk. Where two ways through the script
// meet, their memories are joined, and whatever they disagree on becomes unknown.
import ./values { Object, Source, Unknown, Value }

// Scopes and objects are numbered together, in the order that they're made.
pub const module_scope = 0

pub data Scope {
  parent: Int?,
  variables: Map<Text, Value> = Map(),
  maybe_unset: Set<Text> = Set(),  // the variables that only some ways here have assigned

  // The variables that a function reads or writes, once it may be called at any time.
  exposed: Set<Text> = Set(),
  volatile: Set<Text> = Set(),
}

// Whether giving the variable this value may change it.
pub fn Scope.may_differ(self, name: Str, value: Value) -> Bool {
  value is :unknown(_) or @maybe_unset.has(name) or @variables.get(name) != value
}

pub data Memory { scopes: Map<Int, Scope> = Map(), objects: Map<Int, Frozen<Object>> = Map() }

fn contents(object: Object) -> List<Value> {
  match object {
    :list(items) | :set(items) => items
    :dict(keys, items) => keys + items
    :unknown(unknown) => [:unknown(unknown)]
  }
}

pub fn Memory.scope(self, id: Int) -> edit Scope {
  @scopes.get(id) else panic("a scope is kept while anything can use it")
}

// The scope that's `hops` out from this one.
pub fn Memory.outer_scope(self, id: Int, hops: Int) -> Int {
  var outer = id
  for _ in 0..hops {
    outer = @scope(outer).parent else panic("the script's scopes nest so deep")
  }

  outer
}

pub fn Memory.object(self, id: Int) -> read Object {
  (@objects.get(id) else panic("objects are never removed")).value
}

// Gives an object that has been forgotten as an unknown value.
pub fn Memory.resolve(self, value: Value) -> Value {
  if value is :object(id) and @object(id) is :unknown(unknown) { :unknown(unknown) } else { value }
}

// What a value holds directly.
pub fn Memory.parts(self, value: Value) -> List<Value> {
  match value {
    :tuple(items) => items
    :object(id) => contents(@object(id))
    :made(operation) | :iterator(operation) => operation.operands
    :unknown(unknown) => unknown.callables
    :nothing | :bool(_) | :integer(_) | :float(_) | :text(_) | :closure(_) | :named(_) => []
  }
}

// All that some values lead to.
pub data Reachable { objects: Set<Int>, summary: Unknown, has_unknown: Bool = false }

pub fn Memory.reach(self, roots: [Value]) -> Reachable {
  var found = Reachable { objects: Set(), summary: Unknown {} }, waiting = roots.reversed()
  while waiting.pop() is some(value) {
    match value {
      :object(id) if found.objects.has(id) => continue
      :object(id) => found.objects.add(id)
      :closure(_) | :named(_) => found.summary.callables.push_unique(value)
      :unknown(unknown) => {
        found.has_unknown = true
        found.summary.origin = found.summary.origin else unknown.origin
      }
      else => {}
    }

    // Keeping the order means that forgetting the same thing twice changes nothing.
    waiting.append(@parts(value).reversed())
  }

  found
}

pub fn Memory.objects_in(self, found: Reachable) -> Map<Int, Object> {
  Map.of(found.objects.keys(), id => (id, copy @object(id)))
}

// Returns an unknown value that stands for any of `values`. A change made through it could be a
// change to any object that they lead to, so those objects become unknown too.
pub fn Memory.forget(edit self, values: [Value], origin: Source?) -> Unknown {
  found = @reach(values)
  unknown = Unknown { ..found.summary, origin: found.summary.origin else origin }
  for id in found.objects { @objects[id] = Frozen.of(:unknown(unknown)) }
  unknown
}

// Returns a value that stands for both. `origin` is what decides between them.
pub fn Memory.either(edit self, take first: Value, second: Value, origin: Source?) -> Value {
  if first == second { return first }

  if first is :tuple(firsts) and second is :tuple(seconds) and firsts.size == seconds.size {
    return :tuple(List.filled_by(firsts.size, at => @either(firsts[at], seconds[at], origin)))
  }

  is_failure = first.is_failure() and second.is_failure()
  options = joined_options(first, second) else []
  :unknown(Unknown { ..@forget([first, second], origin), is_failure, options })
}

fn joined_options(first: Value, second: Value) -> List<Value>? {
  Set.of(try first.options() + try second.options()).keys()
}

fn Memory.join_objects(edit self, other: Memory, origin: Source?) {
  var disputed = List<Int>()
  for id, object in other.objects {
    if @objects.get_or_insert(id, object) != object { disputed.push(id) }
  }

  for id in disputed {
    var values = other.parts(:object(id))
    values.extend([:object(id), :unknown(other.reach([:object(id)]).summary)])
    _ = @forget(values, origin)
  }
}

fn Memory.join_scope(edit self, id: Int, theirs: Scope, origin: Source?) {
  // A way on which a variable is unset would crash on reading it, so the other way's value stands.
  edit mine = @scope(id)
  mine.exposed.add_all(theirs.exposed)
  mine.volatile.add_all(theirs.volatile)
  mine.maybe_unset.add_all(theirs.maybe_unset)
  mine.maybe_unset.extend(mine.variables.keys().filter(name => not theirs.variables.has(name)))
  var disputed = List<(Text, Value, Value)>()
  for name, their_value in theirs.variables {
    if not mine.variables.has(name) { mine.maybe_unset.add(name) }
    my_value = mine.variables.get_or_insert(name, their_value)
    if my_value != their_value { disputed.push((name, my_value, their_value)) }
  }

  for (name, first, second) in disputed {
    value = @either(first, second, origin)
    @scope(id).variables[name] = value
  }
}

// Whether joining has changed anything that an earlier memory had. What's been added since can only
// be reached through such a change.
pub fn Memory.differs_from(self, earlier: Memory) -> Bool {
  earlier.objects.any((id, object) => @objects.get(id) != object)
    or earlier.scopes.any((id, scope) => @scope(id) != scope)
}

// Afterwards this memory holds for both ways. `origin` is what decides between them.
pub fn Memory.join(edit self, other: Memory, origin: Source?) {
  @join_objects(other, origin)
  for id, scope in other.scopes {
    if @scopes.has(id) { @join_scope(id, scope, origin) } else { @scopes[id] = scope }
  }
}
