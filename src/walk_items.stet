// Loops whose items are all written in the script, where the replies decide which of them come, or
// in what order. The map has a round for each item, and a plan finds each item's round by its
// label.
part of walk

// Past this many rounds in one map, the rest of such loops have their columns by round.
const max_item_rounds = 20_000

const max_label_depth = 8

type ByItem {
  depth: Int = 0,   // how many loops around the walk are being mapped item by item
  start: Size = 0,  // how many steps lead to the outermost
  rounds: Int = 0,
  is_later_pass: Bool = false,
  scopes: Map<List<Step>, Int> = Map(),  // of the calls in them that make closures
  first_contents: Map<Int, Frozen<Object>> = Map(),  // what each object was made with
  changes: Map<Int, Int> = Map(),  // how often the items of each unknown object have been changed
}

// What an item goes by in the map and in a plan, whose objects have different ids. A list or a dict
// goes by what it was made with. It's none for anything that the script doesn't spell out.
fn Walker.label(self, item: Value, depth: Int = 0) -> Value? {
  if depth > max_label_depth { return none }
  match item {
    :tuple(parts) => :tuple(try @labels(parts, depth))
    :object(id) => match (try @by_item.first_contents.get(id)).value {
      :list(parts) | :set(parts) | :dict(_, parts) => :tuple(try @labels(parts, depth))
      :unknown(_) | :defaults(_, _, _) => none
    }
    :closure(closure) => :closure(Closure {
      ..closure,
      scope: module_scope,
      made_at: @questions.any_time(closure.made_at),
      bound: try @labels(closure.bound, depth),
      defaults: try @labels(closure.defaults, depth),
    })
    :made(operation) =>
      :made(Operation { ..operation, operands: try @labels(operation.operands, depth) })
    :class(class) => @label(:closure(@classes[class].definition), depth)
    :instance(instance) =>
      :tuple(try @labels([Value.class(instance.class)] + @world.memory.parts(item), depth))
    :iterator(_) | :unknown(_) => none
    :nothing | :bool(_) | :integer(_) | :float(_) | :text(_) | :bytes(_) | :named(_) => item
  }
}

fn Walker.labels(self, parts: [Value], depth: Int) -> List<Value>? {
  var labels = List<Value>()
  for part in parts { labels.push(try @label(part, depth + 1)) }
  labels
}

fn Walker.title(self, label: Value) -> Text {
  match label {
    :text(text) => "'{text}'"
    :bytes(hex) => "bytes.fromhex('{hex}')"
    :integer(text) | :float(text) | :named(text) => text
    :bool(holds) => if holds { "True" } else { "False" }
    :tuple(parts) => "({parts.map(part => @title(part)).join(", ")})"
    :closure(closure) => @script.functions[closure.function].name
    :made(operation) => @title(operation.operands.last() else :nothing)
    else => "None"
  }
}

// The items that the map should give a round each, if the loop isn't simply fixed.
fn Walker.possible_items(self, items: Items) -> (ItemList, List<Value>)? {
  pool = try @pool(items.iterable)
  if pool.kind is :set
      or pool.is_exact and items.listed is :tuple(_)
      or @by_item.rounds + pool.items.size > max_item_rounds {
    return none
  }

  var labels = List<Value>(), values = List<Value>(), looks = Map<Value, Value>()
  for item in pool.items {
    label = try @label(try stocks.part_at(item, pool.path))
    is_new = not looks.has(label)

    // Two items can't share a label if anything tells them apart.
    look = @world.memory.look(item)
    if looks.get_or_insert(label, look) != look { return none }
    if is_new or not pool.may_repeat {
      labels.push(label)
      values.push(item)
    }
  }

  titles = labels.map(label => @title(label))
  (ItemList { labels, titles, path: pool.path, may_repeat: pool.may_repeat }, values)
}

// Maps a round for each item that may come. If the loop has to go by round, this returns none and
// leaves the walk as it was.
fn Walker.map_by_item(
  edit self,
  repeat: Loop,
  id: Int,
  items: Items,
) -> (LoopKind, List<List<Entry>>)? {
  (list, values) = try @possible_items(items)
  (before, mark, mishaps) = (copy @world, @exits.size, copy @mishaps)
  changes = sources(items.iterable).map(source => (source, @by_item.changes.get(source) else 0))
  origin = @world.memory.reach([items.iterable]).summary.origin
  was_later_pass = @by_item.is_later_pass
  @doubts.push(Doubt { source: repeat.source, origin })
  if @by_item.depth == 0 { @by_item.start = @steps.size }
  @by_item.depth += 1

  // The items may come in any order, so each round has to start from what any other leaves.
  var rounds = List<List<Entry>>(), is_settled = false
  for pass in 1..=max_passes {
    @exits.truncate(mark)
    earlier = copy @world
    rounds.clear()
    for at, item in values {
      skipped = copy @world
      leg = @item_round(repeat, id, item, at + 1, if list.may_repeat { 0 } else { none })
      rounds.push(leg.entries)
      @world = skipped
      if leg.arrival is some(next) {
        @world.join(next.world, origin else origin_of(@exits[mark..]))
      }
    }

    if list.may_repeat { @world.memory.note_repeats(earlier.memory) }
    @by_item.rounds += values.size
    @by_item.is_later_pass = true
    is_settled = not @world.differs_from(earlier, id, pass)
    if is_settled { break }
  }

  @by_item.is_later_pass = was_later_pass
  @by_item.depth -= 1
  _ = @doubts.pop()
  is_unchanged = changes.all(
    ((source, count)) => (@by_item.changes.get(source) else 0) == count
      and @world.memory.stock(source) is not none
  )
  if is_settled and is_unchanged { return (:by_item(list, origin), rounds) }

  @world = before
  @exits.truncate(mark)
  @mishaps = mishaps
  none
}

// The id of the scope for a call that makes closures. Each pass over a loop's items has to make the
// same ones, or it would never settle. But a round that stands for many makes new ones each time.
fn Walker.scope_for_closures(edit self, steps: [Step]) -> Int {
  var scope = @new_id()
  if @by_item.depth == 0 or steps[min(@by_item.start, steps.size)..].any(step => step.round == 0) {
    return scope
  }

  if @by_item.is_later_pass { scope = @by_item.scopes.get(steps) else scope }
  @by_item.scopes[steps] = scope
  _ = @retrying.spent_scopes.swap_remove(scope)
  scope
}

// `time` is which time the item has come, if it may come any number of times.
fn Walker.item_round(
  edit self,
  repeat: Loop,
  id: Int,
  item: Value,
  number: Int,
  time: Int?,
) -> Leg {
  @world.recent.note_change(id)
  count = time else return @round(repeat, number, item)
  @steps.push(Step { site: repeat.site, function: none, round: number })
  leg = @round(repeat, count, item)
  _ = @steps.pop()
  leg
}

// Walks the round that the map has for a plan's item. `seen` counts the labels so far. An item
// that the map doesn't have gets a round with no columns.
fn Walker.plan_item(
  edit self,
  repeat: Loop,
  id: Int,
  list: ItemList,
  item: Value,
  edit seen: Map<Value, Int>,
) -> Leg {
  label = stocks.part_at(item, list.path).map(part => @label(part)) else none
  positions = List.filled_by(list.labels.size, at => at).filter(at => list.labels[at] == label)
  edit count = seen.get_or_insert(label else :nothing, 0)
  count += 1
  at = positions.get(if list.may_repeat { 0 } else { count - 1 }) else list.labels.size
  @item_round(repeat, id, item, at + 1, if list.may_repeat { count } else { none })
}
