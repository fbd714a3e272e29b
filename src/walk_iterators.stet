// Hands a `for` its items one at a time, as Python would if the loop changes what they come from.
part of walk

type Items {
  iterable: Value,
  listed: Value = :nothing,  // as far as the first that can't be worked out
  listed_from: Map<Int, Frozen<Object>>? = none,
  dict_sizes: List<Int> = [],
  used: Int = 0,
  test: Value? = none,  // If the loop is over a filter(), it goes through that one's own items.
  watched: List<Watched> = [],
  questions_met: Int,  // before the loop
}

// An object whose changes can't be followed by listing the items again. reversed() has listed its
// items once and for all, and a filter() inside another iterator doesn't say how far it has got.
type Watched { id: Int, object: Frozen<Object>, is_reversed: Bool }

type Next = item(Value) | ran_out | unknown

// The objects whose items an iterable gives.
fn sources(iterable: Value) -> List<Int> {
  match iterable {
    :object(id) => [id]
    :unknown(unknown) => unknown.options.flat_map(option => sources(option))
    :made(operation) | :iterator(operation) =>
      operation.operands.flat_map(operand => sources(operand))
    else => []
  }
}

// Python gives reversed() as a copy of the items. This adds the ids of the objects that they came
// from, as numbers, so that losing track of the iterator doesn't make those unknown.
fn with_sources(take result: Value, call: Operation) -> Value {
  if call.operands is [:named("reversed"), items] and edit result is :iterator(operation) {
    operation.operands.append(sources(items).map(id => Value.integer("{id}")))
  }

  result
}

fn watched_in(iterable: Value, memory: Memory) -> List<Watched> {
  :iterator(operation) = iterable else return []
  if operation.action is :operator("iterate") {
    ids = operation.operands.filter_map(each => if each is :integer(digits) {
      digits.to_int()
    } else {
      none
    })

    return ids.map(id => Watched { id, object: memory.objects[id], is_reversed: true })
  }

  inner = operation.operands.flat_map(operand => watched_in(operand, memory))
  if operation.operands is not [:named("filter"), ..] { return inner }
  inner
    + sources(iterable).map(id => Watched { id, object: memory.objects[id], is_reversed: false })
}

// Whether the loop will still get the items that are listed. `used` of them have come.
fn Watched.holds_for(self, now: Object, used: Int) -> Bool {
  (:list(before) | :dict(_, before)) = @object.value else return @object.value == now
  count = if @is_reversed { max(before.size - used, 0) } else { before.size }
  match (@object.value, now) {
    (:list(_), :list(items)) => items.first_items(count) == before[..count]
    (:dict(keys, _), :dict(new_keys, items)) =>
      keys == new_keys and items[..count] == before[..count]
    else => count == 0
  }
}

fn Walker.items_of(edit self, iterable: Value, source: Source) -> Items {
  var items = Items { iterable, questions_met: @retrying.questions_met }
  @list_items(edit items, source)
  if items.listed is :tuple(_)
      and iterable is :iterator(operation)
      and operation.operands is [:named("filter"), test, inner] {
    items = Items { iterable: inner, test, questions_met: @retrying.questions_met }
    @list_items(edit items, source)
  }

  items.watched = watched_in(items.iterable, @world.memory)
  items
}

// The sizes of the dicts whose keys or items a value gives.
fn dict_sizes(iterable: Value, memory: Memory) -> List<Int> {
  ids = sources(iterable) + watched_in(iterable, memory).map(each => each.id)
  ids.filter_map(id => if memory.object(id) is :dict(keys, _) { keys.size } else { none })
}

fn Walker.list_items(edit self, edit items: Items, source: Source) {
  sizes = dict_sizes(items.iterable, @world.memory)
  if sizes.size == items.dict_sizes.size and sizes != items.dict_sizes {
    @throw(error("RuntimeError", "dictionary changed size during iteration"), source)
  }

  items.dict_sizes = sizes
  if items.listed_from is some(earlier)
      and earlier.all((id, object) => @world.memory.objects[id] == object) {
    return
  }

  ids = @world.memory.reach([items.iterable]).objects.keys()
  items.listed_from = Map.of(ids, id => (id, @world.memory.objects[id]))
  items.listed = @operate("good_items", [items.iterable], source)
}

// Whether the listing is still right. A map goes on naming a loop's questions after the items as
// they were, since any plan that gets others stops there.
fn Walker.keeps_watch(self, edit items: Items) -> Bool {
  for edit each in items.watched {
    now = @world.memory.objects[each.id]
    is_named =
      @planning is none and each.is_reversed and @retrying.questions_met > items.questions_met
    if now == each.object or is_named and now.value is :unknown(_) { continue }
    if not each.holds_for(now.value, items.used) { return false }
    if not each.is_reversed { each.object = now }
  }

  true
}

fn Walker.next_item(edit self, edit items: Items, source: Source) -> Next {
  loop {
    @list_items(edit items, source)
    if not @keeps_watch(edit items) { items.listed = :unknown(Unknown { origin: source }) }
    :tuple(values) = items.listed else return :unknown
    if values.size > max_rounds { return :unknown }
    item = values.get(items.used) else {
      // If an iterator's next item can't be worked out, its error is only raised now.
      if items.iterable is :iterator(_) { _ = @operate("items", [items.iterable], source) }

      return :ran_out
    }

    items.used += 1
    test = items.test else return :item(item)
    result = if test is :nothing {
      item
    } else {
      @compute(Operation { action: :call, operands: [copy test, copy item] }, source)
    }

    match @truth(result, source) {
      :bool(passes) => if passes { return :item(item) }
      else => return :unknown
    }
  }
}
