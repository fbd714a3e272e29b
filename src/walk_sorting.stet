// Sorts by the script's own key or __lt__, which Python can't call. Only a plan does, since the map
// has no replies to put in order.
part of walk

// Before the first question a list has no replies, so a long one isn't worth every machine's time.
const max_sorted_unasked = 100

// For sort(), sorted(), min() and max(). If the order is unknown, this changes nothing.
fn Walker.sort(edit self, operation: Operation, source: Source) -> Value? {
  name = name_of(operation)
  positional = operation.positional()
  items = match (operation.action, positional) {
    (:method("sort"), [list]) | (:call, [:named("max" | "min" | "sorted"), list]) => list
    (:call, [:named("max" | "min"), _, _, ..]) => Value.tuple(copy positional[1..])
    else => return none
  }

  :bool(is_reversed) = (operation.keyword("reverse") else Value.bool(false)) else return none
  key = operation.keyword("key") else :nothing
  if @planning is none or key is :unknown(_) { return none }
  if key is :nothing and not @world.memory.parts(items).any(each => @has_own_order(each)) {
    return none
  }

  (before, mark, first_check) = (copy @world, @exits.size, @checks.open.size)
  @release([key], source)  // This stops the plan if the key may ask.
  @world = copy before
  @exits.truncate(mark)
  sorted = @sorted_items(items, key, name, is_reversed, source) else {
    @world = before
    @exits.truncate(mark)
    @checks.open.truncate(first_check)
    return none
  }

  if name is "max" | "min" { return sorted[0] }
  if name == "sorted" { return @operate("list", sorted, source) }
  all = @operate("slice", [:nothing], source)
  @operate("setitem", [items, all, :tuple(sorted)], source)
}

fn Walker.has_own_order(self, value: Value) -> Bool {
  class_of(value) is some(class) and @method(class, "__lt__") is not none
}

// For min() and max(), only the first counts.
fn Walker.sorted_items(
  edit self,
  items: Value,
  key: Value,
  name: Str,
  is_reversed: Bool,
  source: Source,
) -> List<Value>? {
  :tuple(values) = @operate("items", [items], source) else return none
  limit = if @world.has_asked { max_rounds } else { max_sorted_unasked }
  if values.is_empty() or values.size > limit { return none }

  var keys = List<Value>()
  for value in values {
    call = Operation { action: :call, operands: [copy key, value] }
    found = if key is :nothing { value } else { @call(call, implied_call(source)) }
    if found is :unknown(_) { return none }
    keys.push(found)
  }

  positions = if keys.all(each => @has_own_order(each)) {
    try @positions_by_method(keys, is_reversed or name == "max", source)
  } else {
    order = @operate("positions", [:text(name), :tuple(keys), :bool(is_reversed)], source)
    :tuple(numbers) = order else return none
    numbers.filter_map(each => if each is :integer(digits) { digits.to_int() } else { none })
  }

  positions.map(at => values[at])
}

// Equal keys keep their order, as in Python.
fn Walker.positions_by_method(
  edit self,
  keys: [Value],
  is_reversed: Bool,
  source: Source,
) -> List<Int>? {
  var positions = List<Int>()
  for at, key in keys {
    var low = 0, high = positions.size
    while low < high {
      middle = (low + high) / 2
      pair: List<Value> = if is_reversed {
        [copy keys[positions[middle]], copy key]
      } else {
        [copy key, copy keys[positions[middle]]]
      }

      :bool(comes_first) = @truth(@operate("lt", pair, source), source) else return none
      if comes_first { high = middle } else { low = middle + 1 }
    }

    positions.insert(low, at)
  }

  positions
}

// It's none unless this is a call of what operator.attrgetter() gave.
fn Walker.call_attribute_getter(edit self, call: Operation, at: Application) -> Value? {
  [:made(getter), owner] = call.operands else return none
  [:named("operator.attrgetter"), ..] = getter.operands else return none
  var found = List<Value>()
  for path in texts(getter.operands[1..]) {
    var value = copy owner
    for name in path.split('.') {
      value =
        @apply_to([value], Application { ..implied_call(at.source), action: :attribute(name) })
    }

    found.push(value)
  }

  if found is [only] { only } else { :tuple(found) }
}
