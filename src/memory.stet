// The script's variables and objects at one point of a walk. Where two ways through the script
// meet, their memories are joined, and whatever they disagree on becomes unknown.
import ./stocks { Stock }
import ./values { Closure, Held, Instance, Object, Operation, Source, Split, Unknown, Value }

// Scopes and objects are numbered together, in the order that they're made.
pub const module_scope = 0

pub data Scope {
  parent: Int?,
  variables: Map<Text, Value> = Map(),
  maybe_unset: Set<Text> = Set(),  // the variables that only some ways here have assigned

  // The variables that a function reads or writes, once it may be called at any time.
  exposed: Set<Text> = Set(),
  volatile: Set<Text> = Set(),
}

// Whether giving the variable this value may change it.
pub fn Scope.may_differ(self, name: Str, value: Value) -> Bool {
  value is :unknown(_) or @maybe_unset.has(name) or @variables.get(name) != value
}

pub data Memory {
  scopes: Map<Int, Scope> = Map(),
  objects: Map<Int, Frozen<Object>> = Map(),
  records: Set<Int> = Set(),  // the dicts that hold attributes, which are joined one by one

  // What each unknown object may hold, for as long as every change to it is seen. The objects in
  // a stock, or among an unknown value's options, are unknown too.
  stocks: Map<Int, Frozen<Stock>> = Map(),
  max_listed: Int = 0,      // the most items in a stock, or options for a value
  has_facts: Bool = false,  // whether it's for a plan with facts, which traces unknown values
  is_plan: Bool = false,
  stored: Map<Value, Set<Held>> = Map(),  // what's been put in unknown things, by their `home`
  changed_splits: Set<Split> = Set(),  // the ones that have been blurred, and so may have changed
}

fn contents(object: Object) -> List<Value> {
  match object {
    :list(items) | :set(items) => items
    :dict(keys, items) | :defaults(_, keys, items) => keys + items
    :unknown(unknown) => [:unknown(unknown)]
  }
}

pub fn Memory.scope(self, id: Int) -> edit Scope {
  @scopes.get(id) else panic("a scope is kept while anything can use it")
}

// The scope that's `hops` out from this one.
pub fn Memory.outer_scope(self, id: Int, hops: Int) -> Int {
  var outer = id
  for _ in 0..hops {
    outer = @scope(outer).parent else panic("the script's scopes nest so deep")
  }

  outer
}

pub fn Memory.object(self, id: Int) -> read Object {
  (@objects.get(id) else panic("objects are never removed")).value
}

// Gives an object that has been forgotten as an unknown value.
pub fn Memory.resolve(self, value: Value) -> Value {
  if value is :object(id) and @object(id) is :unknown(unknown) { :unknown(unknown) } else { value }
}

// What a value holds directly.
pub fn Memory.parts(self, value: Value) -> List<Value> {
  match value {
    :tuple(items) => items
    :object(id) => contents(@object(id))
    :made(operation) => operation.operands
    // An iterator doesn't shorten the list that it reads.
    :iterator(operation) => operation.operands.map(each => each.without_split())
    :unknown(unknown) => unknown.callables
    :closure(closure) => closure.bound
    :instance(instance) => if instance.fields is some(id) { [:object(id)] } else { [] }
    :nothing
      | :bool(_)
      | :integer(_)
      | :float(_)
      | :text(_)
      | :bytes(_)
      | :class(_)
      | :named(_) => []
  }
}

// All that some values lead to.
pub data Reachable {
  objects: Set<Int>,
  summary: Unknown,
  has_unknown: Bool = false,
  depends_on_reply: Bool = false,
  splits: List<Split> = [],
}

// Leaves out which instance it is, since each round of a loop may make another.
fn without_fields(value: Value) -> Value {
  match value {
    :instance(instance) => :instance(Instance { class: instance.class, fields: none })
    :closure(closure) =>
      :closure(Closure { ..closure, bound: closure.bound.map(each => without_fields(each)) })
    else => value
  }
}

pub fn Memory.reach(self, roots: [Value]) -> Reachable {
  var found = Reachable { objects: Set(), summary: Unknown {} }, waiting = roots.reversed()
  while waiting.pop() is some(value) {
    match value {
      :object(id) if found.objects.has(id) => continue
      :object(id) => found.objects.add(id)
      :closure(_) | :class(_) | :instance(_) | :named(_) =>
        found.summary.callables.push_unique(without_fields(value))
      :unknown(unknown) => {
        found.has_unknown = true
        if unknown.maker is :separating(split) { found.splits.push(split) }
        for name in unknown.checks { found.summary.checks.push_unique(name) }
        found.summary.add_gist(unknown.gist)
        if unknown.origin is none or unknown.depends_on_reply { found.depends_on_reply = true }
        found.summary.origin = found.summary.origin else unknown.origin
      }
      else => {}
    }

    // Keeping the order means that forgetting the same thing twice changes nothing.
    waiting.append(@parts(value).reversed())
  }

  found
}

// Unknown things that have one origin may be parts of each other, so they go by that.
pub fn home(value: Value) -> Value {
  if value is :unknown(unknown) { :unknown(Unknown { origin: unknown.origin }) } else { value }
}

// The replies that some values may be or hold, each under the innermost key that leads to it.
pub fn Memory.held(self, roots: [Value]) -> List<Held> {
  var found = Set<Held>(), seen = Set<(Int, Text?)>()
  var waiting: List<(Value, Text?)> = roots.reversed().map(root => (root, none))
  while waiting.pop() is some((value, key)) {
    if @is_plan and value is :text(_) | :integer(_) | :float(_) { return [Held {}] }
    if value is :object(id) {
      if seen.has((id, key)) { continue }
      seen.add((id, key))
      if @object(id) is :dict(names, items) {
        for at, name in reverse names {
          waiting.push((items[at], if name is :text(text) { copy text } else { key }))
          waiting.push((name, key))
        }

        continue
      }
    }

    resolved = @resolve(value)
    if resolved is not :unknown(_) | :named(_) {
      waiting.append(@parts(value).reversed().map(part => (part, key)))
      continue
    }

    // With no origin, it may be any value that the replies decide, and few of those are lists.
    may_be_list = value is not :unknown(Unknown { origin: none, .. })
    var inside: List<Held> = if resolved is :unknown(unknown) { copy unknown.held } else { [] }
    if resolved is not :unknown(Unknown { maker: :arithmetic, .. } | Unknown { kind: :path, .. })
        and @stored.get(home(resolved)) is some(stored) {
      inside.append(stored.keys().filter(each => may_be_list or each.key is not none))
    }

    for each in inside { found.add(Held { ..each, key: each.key else key }) }
  }

  found.keys()
}

// Notes that these are now in something unknown.
pub fn Memory.store(edit self, owner: Value, held: [Held]) {
  if held.is_empty() { return }

  if owner is :object(id) {
    :unknown(unknown) = copy @object(id) else return
    @objects[id] =
      Frozen.of(:unknown(Unknown { ..unknown, held: Set.of(unknown.held + held).keys() }))
    if unknown.origin is none { return }
  }

  place = home(@resolve(owner))
  if place is :unknown(_) | :named(_) { @stored.get_or_insert(place, Set()).extend(held) }
}

// What stands for something that's made from all of it.
pub fn Reachable.unknown(self, origin: Source?) -> Unknown {
  Unknown { ..@summary, origin, depends_on_reply: @depends_on_reply and origin is not none }
}

pub fn Memory.objects_in(self, found: Reachable) -> Map<Int, Object> {
  Map.of(found.objects.keys(), id => (id, copy @object(id)))
}

pub fn Memory.stock(self, id: Int) -> Stock? {
  stocks.of_object(@object(id)) else copy (try @stocks.get(id)).value
}

// What a value may hold directly, by the stocks.
pub fn Memory.possible_parts(self, value: Value) -> List<Value> {
  match value {
    :object(id) if @stocks.get(id) is some(stock) => stock.items + stock.values
    :unknown(unknown) => unknown.options.flat_map(option => @possible_parts(option))
    else => @parts(value)
  }
}

// Whether the roots may lead to any of these objects, other than through an unknown object.
pub fn Memory.leads_to_any(self, roots: [Value], ids: [Int]) -> Bool {
  var waiting = copy roots, seen = Set<Int>()
  while waiting.pop() is some(value) {
    if value is :object(id) {
      if ids.has(id) { return true }
      if seen.has(id) { continue }
      seen.add(id)
    }

    waiting.append(if value is :unknown(unknown) { unknown.options } else { @parts(value) })
  }

  false
}

// Returns an unknown value that stands for any of `values`. A change made through it could be a
// change to any object that they lead to, so those objects become unknown too. They keep their
// stocks.
pub fn Memory.blur(edit self, values: [Value], origin: Source?) -> Unknown {
  found = @reach(values)
  unknown = found.unknown(found.summary.origin else origin)
  @changed_splits.extend(found.splits)
  may_hold = @is_plan or found.has_unknown
  held: List<Held> = if may_hold { @held(values) } else { [] }
  inner = Map.of(
    found.objects.keys(),
    id => (id, if held.is_empty() { held } else { @held([:object(id)]) }),
  )
  for id in found.objects {
    if stocks.of_object(@object(id)) is some(stock) and stock.items.size <= @max_listed {
      @stocks[id] = Frozen.of(stock)
    }

    @objects[id] = Frozen.of(:unknown(Unknown { ..unknown, held: inner[id] }))
  }

  Unknown { ..unknown, held }
}

// For values that may be changed unseen, along with all that they may hold.
pub fn Memory.drop_stocks(edit self, values: [Value]) {
  var waiting = copy values
  while not @stocks.is_empty() and waiting.pop() is some(value) {
    if value is :unknown(unknown) {
      waiting.extend(unknown.options)
    } else {
      waiting.append(@possible_parts(value))
    }

    if value is :object(id) { _ = @stocks.swap_remove(id) }
  }
}

pub fn Memory.forget(edit self, values: [Value], origin: Source?) -> Unknown {
  unknown = @blur(values, origin)
  @drop_stocks(values)
  unknown
}

// The options of a value that's one of these, which have been blurred.
pub fn Memory.options_among(edit self, values: [Value]) -> List<Value> {
  listed = values.filter_map(value => value.options())
  found = Set.of(listed.flat_map(options => options))
  if listed.size == values.size and found.size <= @max_listed { return found.keys() }

  @drop_stocks(values)
  []
}

fn is_plain(value: Value) -> Bool {
  match value {
    :tuple(items) => items.all(item => is_plain(item))
    :nothing
      | :bool(_)
      | :integer(_)
      | :float(_)
      | :text(_)
      | :bytes(_)
      | :closure(_)
      | :class(_)
      | :named(_) => true
    :object(_) | :instance(_) | :made(_) | :iterator(_) | :unknown(_) => false
  }
}

// What a change to the value may be a change to.
pub fn aliases(value: Value) -> List<Value> {
  match value {
    :unknown(unknown) if unknown.id is some(id) => unknown.may_be + [:unknown(Unknown { id })]
    :unknown(unknown) => unknown.may_be
    :object(_) | :instance(_) | :named(_) => [value]
    else => []
  }
}

fn untraced(unknown: Unknown) -> Unknown { Unknown { ..unknown, id: none, may_be: [] } }

// Two values are as good as one if they only differ in what their unknown parts were made from.
fn merged(first: Value, second: Value) -> Value? {
  match (first, second) {
    (:unknown(one), :unknown(other)) => :unknown(try one.merged(other))
    (:tuple(items), :tuple(others)) => :tuple(try all_merged(items, others))
    else => if first == second { first } else { none }
  }
}

fn all_merged(items: [Value], others: [Value]) -> List<Value>? {
  if items.size != others.size { return none }

  var both = List<Value>()
  for at, item in items { both.push(try merged(item, others[at])) }
  both
}

fn merged_object(first: Object, second: Object) -> Object? {
  match (first, second) {
    (:unknown(one), :unknown(other)) => :unknown(try one.merged(other))
    (:list(items), :list(others)) => :list(try all_merged(items, others))
    (:dict(keys, items), :dict(names, others)) if keys == names =>
      :dict(keys, try all_merged(items, others))
    else => none
  }
}

// Returns a value that stands for both. `origin` is what decides between them.
pub fn Memory.either(edit self, take first: Value, second: Value, origin: Source?) -> Value {
  if first == second { return first }
  if merged(first, second) is some(both) { return both }
  may_be: List<Value> = if @has_facts {
    Set.of(aliases(first) + aliases(second)).keys()
  } else {
    []
  }

  if @has_facts
      and first is :unknown(one)
      and second is :unknown(other)
      and untraced(one).merged(untraced(other)) is some(both) {
    return :unknown(Unknown { ..both, may_be })
  }

  // A tuple that the replies choose is kept whole, since it may be a loop's list or one of its
  // items.
  is_choice = origin is none
    and [first, second].all(
      each => each.options() is some(options) and options.all(option => is_plain(option))
    )
  if not is_choice
      and @by_position(first) is :tuple(firsts)
      and @by_position(second) is :tuple(seconds)
      and firsts.size == seconds.size {
    return :tuple(List.filled_by(firsts.size, at => @either(firsts[at], seconds[at], origin)))
  }

  is_failure = first.is_failure() and second.is_failure()
  unknown = @blur([first, second], origin)
  (options, kind) = (@options_among([first, second]), values.kind_among([first, second]))
  :unknown(Unknown { ..unknown, is_failure, options, may_be, kind })
}

// If a value is one of several tuples of the same size, this gives a tuple of what each may have.
pub fn Memory.by_position(edit self, value: Value) -> Value {
  :unknown(unknown) = value else return value
  [:tuple(first), ..] = unknown.options else return value
  rows = unknown.options.filter_map(
    option => if option is :tuple(items) and items.size == first.size { copy items } else { none }
  )
  if rows.size < unknown.options.size { return value }

  :tuple(List.filled_by(first.size, at => {
    column = Set.of(rows.map(row => row[at])).keys()
    if column is [same] { return same }
    is_failure = column.all(each => each.is_failure())
    blurred = @blur(column, unknown.origin)
    :unknown(Unknown {
      ..blurred,
      is_failure,
      options: @options_among(column),
      kind: values.kind_among(column),
    })
  }))
}

// A stock that stands for both. If they only differ in their order, it has the first one's.
pub fn Memory.either_stock(edit self, first: Stock, second: Stock, origin: Source?) -> Stock? {
  var both = try first.either(second)
  if both.items.size > @max_listed { return none }
  if both.kind is not :dict { return both }

  firsts =
    Map.of(List.filled_by(first.items.size, at => at), at => (first.items[at], first.values[at]))
  seconds =
    Map.of(List.filled_by(second.items.size, at => at), at => (second.items[at], second.values[at]))
  both.values = both.items.map(key => {
    if not firsts.has(key) { return seconds[key] }
    @either(firsts[key], seconds.get(key) else firsts[key], origin)
  })

  both
}

// Returns false if the record has become unknown meanwhile.
fn Memory.join_record(edit self, id: Int, other: Memory, origin: Source?) -> Bool {
  (mine, theirs) = (@stock(id) else return false, other.stock(id) else return false)
  names = Set.of(mine.items + theirs.items).keys()
  values = names.map(name => match (mine.value_of(name), theirs.value_of(name)) {
    (some(first), some(second)) => @either(first, second, origin)
    (first, second) => :unknown(@forget([first else second else :nothing], origin))
  })

  if @object(id) is :unknown(_) { return false }
  @objects[id] = Frozen.of(:dict(names, values))
  true
}

fn Memory.join_objects(edit self, other: Memory, origin: Source?) {
  var disputed = List<Int>(), restocked = List<(Int, Stock?)>(), records = List<Int>()
  @records.add_all(other.records)
  for id, object in other.objects {
    if not @objects.has(id) and other.stocks.get(id) is some(stock) { @stocks[id] = stock }
    var is_disputed = @objects.get_or_insert(id, object) != object
    if is_disputed and merged_object(@object(id), object.value) is some(both) {
      @objects[id] = Frozen.of(both)
      is_disputed = false
    }

    if is_disputed
        and @records.has(id)
        and (@object(id), object.value) is (:dict(_, _), :dict(_, _)) {
      records.push(id)
      continue
    }

    if is_disputed { disputed.push(id) }
    if is_disputed or object.value is :unknown(_) and @stocks.get(id) != other.stocks.get(id) {
      restocked.push((id, @stock(id)))
    }
  }

  for id in records {
    if not @join_record(id, other, origin) {
      disputed.push(id)
      restocked.push((id, @stock(id)))
    }
  }

  for id in disputed {
    var values = other.parts(:object(id))
    values.extend([:object(id), :unknown(other.reach([:object(id)]).summary)])
    _ = @blur(values, origin)
    @store(:object(id), other.held([:object(id)]))
  }

  // The other way is an `else`, which is the likelier to have left the order as it was written.
  var lost = List<Value>()
  for (id, mine) in restocked {
    if mine is some(first)
        and other.stock(id) is some(second)
        and @either_stock(second, first, origin) is some(both) {
      @stocks[id] = Frozen.of(both)
    } else {
      lost.append([Value.object(id)] + other.possible_parts(:object(id)))
    }
  }

  @drop_stocks(lost)
}

fn Memory.join_scope(edit self, id: Int, theirs: Scope, origin: Source?) {
  // A way on which a variable is unset would crash on reading it, so the other way's value stands.
  edit mine = @scope(id)
  mine.exposed.add_all(theirs.exposed)
  mine.volatile.add_all(theirs.volatile)
  mine.maybe_unset.add_all(theirs.maybe_unset)
  mine.maybe_unset.extend(mine.variables.keys().filter(name => not theirs.variables.has(name)))
  var disputed = List<(Text, Value, Value)>()
  for name, their_value in theirs.variables {
    if not mine.variables.has(name) { mine.maybe_unset.add(name) }
    my_value = mine.variables.get_or_insert(name, their_value)
    if my_value != their_value { disputed.push((name, my_value, their_value)) }
  }

  for (name, first, second) in disputed {
    value = @either(first, second, origin)
    @scope(id).variables[name] = value
  }
}

// A list that's new since the earlier memory, or has grown, may grow again in each round of a loop.
pub fn Memory.note_repeats(edit self, earlier: Memory) {
  for id, edit stock in @stocks {
    if stock.kind is not :list or stock.may_repeat { continue }
    if not earlier.objects.has(id)
        or earlier.stock(id) is some(before) and before.items.size < stock.items.size {
      stock.edit_value(each => { each.may_repeat = true })
    }
  }
}

const max_look_depth = 4

// What a value may be, without the ids of its objects, since each round of a loop makes new ones.
pub fn Memory.look(self, value: Value, depth: Int = 0) -> Value {
  if depth > max_look_depth { return :nothing }
  match value {
    :tuple(items) => :tuple(items.map(item => @look(item, depth + 1)))
    :made(operation) | :iterator(operation) => :made(Operation {
      ..operation,
      operands: operation.operands.map(each => @look(each, depth + 1)),
    })
    :unknown(unknown) => :unknown(Unknown {
      ..unknown,
      may_be: [],
      options: Set.of(unknown.options.map(each => @look(each, depth))).keys(),
    })
    :closure(_) => without_fields(value)
    :instance(_) => :tuple([without_fields(value)] + @parts(value).map(each => @look(each, depth)))
    :object(id) => {
      stock = @stock(id) else return :named("?")
      parts = (stock.items + stock.values).map(part => @look(part, depth + 1))
      :tuple(if stock.may_repeat { Set.of(parts).keys() } else { parts })
    }
    else => value
  }
}

// One pass of a walk over a loop's rounds. Objects from `loop_id` on were made in the loop.
pub data Pass { earlier: read Memory, loop_id: Int, number: Int }

// Stocks and options only name columns, so a loop doesn't wait for ever for them to settle.
const max_stock_passes = 8

// Whether a value stands for no more than it did before the pass.
pub fn Memory.is_like(self, value: Value, was: Value, pass: Pass) -> Bool {
  match (value, was) {
    _ if value == was => true
    (:tuple(items), :tuple(others)) => items.size == others.size
      and List.filled_by(items.size, at => at).all(at => @is_like(items[at], others[at], pass))
    (:unknown(now), :unknown(before)) if pass.number > max_stock_passes => Unknown {
      ..now,
      options: [],
      may_be: [],
    } == Unknown { ..before, options: [], may_be: [] }
    (:unknown(_), :unknown(_)) => @look(value) == pass.earlier.look(was)
    else => false
  }
}

fn Memory.has_stock_like(self, id: Int, was: Frozen<Stock>, pass: Pass) -> Bool {
  // Each pass makes more objects, which only matter to the values that may be them.
  if id >= pass.loop_id or pass.number > max_stock_passes { return true }

  stock = @stocks.get(id) else return false
  stock == was
    or (stock.is_exact, stock.may_repeat) == (was.is_exact, was.may_repeat)
      and @look(:object(id)) is :tuple(parts)
      and pass.earlier.look(:object(id)) is :tuple(others)
      and parts.size == others.size
      and Set.of(parts) == Set.of(others)
}

fn Memory.has_object_like(self, id: Int, was: Frozen<Object>, pass: Pass) -> Bool {
  @objects[id] == was
    or @object(id) is :dict(names, values)
      and was.value is :dict(old_names, old_values)
      and names == old_names
      and @is_like(:tuple(values), :tuple(old_values), pass)
}

fn Memory.has_scope_like(self, id: Int, was: Scope, pass: Pass) -> Bool {
  scope = @scope(id)
  scope == was
    or (scope.maybe_unset, scope.exposed, scope.volatile)
        == (was.maybe_unset, was.exposed, was.volatile)
      and scope.variables.all(
        (name, value) => was.variables.get(name) is some(before) and @is_like(value, before, pass)
      )
}

// Each pass makes more splits, which only matter to a value that may be any of them.
fn Pass.had_changed(self, split: Split) -> Bool {
  is_new = split.id is some(id) and id >= @loop_id
  @earlier.changed_splits.any(each => each == split or is_new and each.origin == split.origin)
}

// Whether a pass has changed anything that the memory had before it. What's been added since can
// only be reached through such a change.
pub fn Memory.has_changed_in(self, pass: Pass) -> Bool {
  pass.earlier.objects.any((id, object) => not @has_object_like(id, object, pass))
    or pass.earlier.scopes.any((id, scope) => not @has_scope_like(id, scope, pass))
    or pass.earlier.stocks.any((id, stock) => not @has_stock_like(id, stock, pass))
    or @stored != pass.earlier.stored
    or @changed_splits.any(split => not pass.had_changed(split))
}

// Afterwards this memory holds for both ways. `origin` is what decides between them.
pub fn Memory.join(edit self, other: Memory, origin: Source?) {
  for place, held in other.stored { @stored.get_or_insert(place, Set()).add_all(held) }
  @changed_splits.add_all(other.changed_splits)
  @join_objects(other, origin)
  for id, scope in other.scopes {
    if @scopes.has(id) { @join_scope(id, scope, origin) } else { @scopes[id] = scope }
  }
}
