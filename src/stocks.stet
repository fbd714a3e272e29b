// What a list, a set or a dict may hold, once it isn't known what it does hold. The map names a
// loop's columns from this. A plan goes by the real items.
import ./values { Object, Value }

pub type Kind = list | set | dict

pub data Stock {
  kind: Kind = :list,
  items: List<Value>,        // or a dict's keys. Each is here as many times as it may come.
  values: List<Value> = [],  // a dict's, for each key

  // Where, in each item, the part is that tells it from the others. It's [1] for enumerate()'s.
  path: List<Int> = [],
  is_exact: Bool = false,    // whether it has just these, in this order
  is_jumbled: Bool = false,  // whether joining has lost the order in which they were written
  may_repeat: Bool = false,  // whether an item may come any number of times
}

pub fn of_object(object: Object) -> Stock? {
  match object {
    :list(items) => Stock { items, is_exact: true }
    :set(items) => Stock { kind: :set, items, is_exact: true }
    :dict(keys, values) => Stock { kind: :dict, items: keys, values, is_exact: true }
    :unknown(_) | :defaults(_, _, _) => none
  }
}

// Those of `items` that `others` lacks, or has fewer times.
fn beyond(items: [Value], others: [Value]) -> List<Value> {
  var counts = Map<Value, Int>(), extra = List<Value>()
  for other in others { counts.increment(other) }
  for item in items {
    edit count = counts.get_or_insert(item, 0)
    if count == 0 { extra.push(item) } else { count -= 1 }
  }

  extra
}

// A stock that stands for both, though it leaves a dict's values to the caller. If they only differ
// in their order, it has this one's.
pub fn Stock.either(self, other: Stock) -> Stock? {
  claim if result is some(both) { both.may_repeat == (@may_repeat or other.may_repeat) }

  if @path != other.path and not @items.is_empty() and not other.items.is_empty() { return none }
  extra = beyond(other.items, @items)
  is_covered = @items.size + extra.size == other.items.size and not extra.is_empty()
  Stock {
    kind: if @kind == other.kind { @kind } else { :list },
    items: if is_covered { copy other.items } else { (copy @items) + extra },
    path: if @items.is_empty() { copy other.path } else { copy @path },
    is_exact: @is_exact and other.is_exact and @items == other.items,
    is_jumbled: @is_jumbled or other.is_jumbled or not is_covered and not extra.is_empty(),
    may_repeat: @may_repeat or other.may_repeat,
  }
}

// `is_again` says that these may have been added before, by an earlier pass over the same round.
pub fn Stock.add(edit self, other: Stock, is_again: Bool, at_front: Bool = false) -> Bool {
  if @items.is_empty() { @path = other.path }
  @may_repeat = @may_repeat or other.may_repeat
  more = if is_again or @may_repeat or @kind is :set {
    beyond(other.items, @items)
  } else {
    other.items
  }

  @items = if at_front { more + @items } else { @items + more }
  @is_exact = false
  @path == other.path or other.items.is_empty()
}

pub fn Stock.remove(edit self, item: Value) {
  at = @items.find(item) else return
  _ = @items.remove(at)
  if @kind is :dict { _ = @values.remove(at) }
}

pub fn Stock.value_of(self, key: Value) -> Value? { copy try @values.get(try @items.find(key)) }

// What a loop over it may get.
pub fn Stock.as_list(self) -> Stock { Stock { ..self, kind: :list, values: [], is_exact: false } }

// Puts each item in a tuple, at this position, as enumerate() and zip() do.
pub fn Stock.within_tuples(self, at: Size, others: [Value]) -> Stock {
  require at <= others.size

  items = @items.map(item => Value.tuple(others[..at] + [item] + others[at..]))
  Stock { ..@as_list(), items, path: [Int(at)] + @path }
}

pub fn part_at(item: Value, path: [Int]) -> Value? {
  [at, ..] = path else return item
  :tuple(parts) = item else return none
  part_at(try parts.get(at), path[1..])
}
