// Keeps track of what a collection may hold, through operations whose result isn't known.
part of walk

// The values that an unknown one may be. A None is left out, since the operation would fail on it.
fn choices(value: Value) -> List<Value> {
  if value is not :unknown(unknown) or unknown.options.is_empty() { return [value] }
  unknown.options.filter(option => option != :nothing)
}

// A stock that stands for them all.
fn any_stock(found: [Stock?]) -> Stock? {
  var all = try try found.first()
  for each in found[1..] { all = try all.either(try each) }
  all
}

// What Python makes of an operation on plain values, if it's a plain value or a list of them.
fn plainly(operation: Operation) -> List<Value>? {
  :known(value, objects) = Python.compute(operation, Map(), 0) else return none
  match (value, objects.values()[..]) {
    (:object(_), [:list(items)]) => items
    (_, []) => [value]
    else => none
  }
}

// Joining can jumble a list's items, so they go back to the order that it was made with.
fn Walker.stock(self, id: Int) -> Stock? {
  var stock = try @world.memory.stock(id)
  if stock.is_jumbled
      and stock.kind is :list
      and @by_item.first_contents.get(id)?.value is some(:list(first)) {
    stock.items.sort_by(item => first.find(item) else first.size)
  }

  stock
}

// All that a loop over the value may get. An item that's one of several values gives them all.
fn Walker.pool(self, value: Value) -> Stock? {
  match value {
    :tuple(items) => spread_options(Stock { items, is_exact: true })
    :object(id) => spread_options(try @stock(id))
    :unknown(unknown) if not unknown.options.is_empty() => {
      oldest_first = choices(value).sorted_by(each => if each is :object(id) { id } else { 0 })
      Stock { ..try any_stock(oldest_first.map(each => @pool(each))), is_exact: false }
    }
    :made(operation) =>
      any_stock(choices(try operation.operands.first()).map(dict => @view(dict, operation.action)))
    :iterator(operation) => @pool_of_iterator(operation)
    else => none
  }
}

fn spread_options(take stock: Stock) -> Stock {
  (varied, fixed) = (
    stock.items.filter(item => has_options(item)),
    stock.items.filter(item => not has_options(item)),
  )
  if varied.is_empty() { return stock }

  items =
    stock.items.flat_map(item => if has_options(item) { item.options() else [] } else { [item] })
  overlap = Set.of(items).size < items.size - (fixed.size - Set.of(fixed).size)
  Stock { ..stock, items, is_exact: false, may_repeat: stock.may_repeat or overlap }
}

// If something outside the script picks the value, a plan can't tell which it is.
fn has_options(value: Value) -> Bool {
  value is :unknown(unknown) and unknown.origin is none and not unknown.options.is_empty()
}

fn Walker.view(self, dict: Value, action: Action) -> Stock? {
  :object(id) = dict else return none
  stock = try @stock(id)
  if stock.kind is not :dict { return none }
  items: List<Value> = match action {
    :method("keys") => stock.items
    :method("values") => stock.values
    :method("items") =>
      List.filled_by(stock.items.size, at => Value.tuple([stock.items[at], stock.values[at]]))
    else => return none
  }

  path: List<Int> = if action is :method("items") { [0] } else { [] }
  spread_options(Stock { items, path, is_exact: stock.is_exact })
}

fn Walker.pool_of_iterator(self, operation: Operation) -> Stock? {
  varying = Value.unknown(Unknown {})
  match operation.operands[..] {
    [items, ..] if operation.action is :operator("iterate") => @pool(items)
    [:named("enumerate"), items, ..] => {
      pool = try @pool(items)
      Stock { ..pool.within_tuples(1, [varying]), is_exact: pool.is_exact }
    }
    [:named("zip"), ..] => {
      zipped = operation.operands[1..]
      at = try zipped.find_where(each => @pool(each)?.is_exact == false)
      (try @pool(zipped[at])).within_tuples(at, List.filled(zipped.size - 1, varying))
    }
    [:named("reversed"), items] => {
      pool = try @pool(items)
      Stock { ..pool, items: pool.items.reversed() }
    }
    [:named("filter"), _, items] => @pool(items)
    [:named("map"), function, items] => {
      var pool = try @pool(items)
      for edit item in pool.items {
        [result] = try plainly(Operation { action: :call, operands: [copy function, copy item] })
          else return none
        item = result
      }

      if pool.path.is_empty() { pool } else { none }
    }
    else => none
  }
}

// The values that looking up the key may give. If it can only fail, it gives None.
fn Walker.picks(self, from: Value, key: Value) -> List<Value>? {
  var found = List<Value>()
  for each in choices(from) {
    stock = match each {
      :tuple(items) => Stock { items, is_exact: true }
      :object(id) => try @stock(id)
      else => return none
    }

    if stock.kind is :dict {
      if key is :text(_) | :integer(_) and stock.items.has(key) {
        found.push(try stock.value_of(key))
      } else if key is not :text(_) {
        found.extend(stock.values)
      }
    } else if stock.is_exact
        and key is :integer(digits)
        and stock.items.get(try digits.to_int()) is some(item) {
      found.push(item)
    } else {
      found.extend(stock.items)
    }
  }

  if found.is_empty() { [:nothing] } else { found }
}

// An operand that's one of several tuples of a size is read as one tuple, of what each may have.
// It's none if the operation has no such operand.
fn Walker.with_tuples_by_position(edit self, operation: Operation) -> Operation? {
  if operation.action is not :operator("getitem" | "items" | "mod" | "truth" | "unpack")
      or not operation.operands.any(
        each => each is :unknown(unknown) and unknown.options is [:tuple(_), ..]
      ) {
    return none
  }

  operands = operation.operands.map(each => @world.memory.by_position(each))
  if operands == operation.operands {
    none
  } else {
    Operation { action: copy operation.action, operands }
  }
}

// For an operation whose result isn't known, and may share these values. This lists what the result
// may be, or else drops the stocks that it could change unseen.
fn Walker.follow_stocks(edit self, edit result: Unknown, operation: Operation, shared: [Value]) {
  if @restock(operation) is some(results) {
    result.options = @world.memory.options_among(results)
    if name_of(operation) is "get" | "getitem" | "pop" { result.kind = values.kind_among(results) }
  } else if not shared.is_empty() {
    @world.memory.drop_stocks(
      shared + operation.operands.flat_map(operand => @world.memory.possible_parts(operand))
    )
  }
}

// Updates the stocks for an operation whose operands have been blurred, and returns the values that
// its result may be, or share something with. It's none for an operation that isn't followed here.
fn Walker.restock(edit self, operation: Operation) -> List<Value>? {
  operands = operation.operands
  match (operation.action, operands[..]) {
    (:operator("getitem"), [from, :made(_)]) => @new_stock((try @pool(from)).as_list())
    (:operator("getitem"), [from, key]) => @picks(from, key)
    (:method("get"), [from, key, ..]) => try @picks(from, key) + [operands.get(2) else :nothing]
    (:operator("good_items"), _) | (:method("count" | "index" | "join"), _) => []
    (:call, [:named("bool" | "len" | "repr" | "str"), ..]) => []
    (:method("items" | "keys" | "values"), [_]) => [:made(operation)]
    (:call, [:named("enumerate" | "filter" | "map" | "reversed" | "zip"), ..]) => [
      :iterator(operation),
    ]
    (:operator("items"), [from]) | (:call, [:named("list" | "tuple"), from]) =>
      @new_stock((try @pool(from)).as_list())
    (:call, [:named("sorted"), from, ..]) => @new_stock(in_order((try @pool(from)).as_list()))
    (:call, [:named("set"), from]) =>
      @new_stock(Stock { ..(try @pool(from)).as_list(), kind: :set })
    (:method("copy"), [:object(id)]) | (:call, [:named("dict"), :object(id)])
      if @stock(id)?.kind == :dict => @new_stock(try @stock(id))
    (:method("copy"), [from]) | (:operator("sub" | "and_"), [from, _]) => {
      pool = try @pool(from)
      if pool.kind is :dict { none } else { @new_stock(Stock { ..pool, is_exact: false }) }
    }
    (:operator("add" | "or_"), [first, second]) => @sum(first, second)
    (:operator("iadd"), [first, second]) if choices(first).any(each => each is :tuple(_)) =>
      @sum(first, second)
    (:method("split"), [text, ..]) => {
      pools = choices(text)
        .map(
          each => plainly(Operation {
            action: :method("split"),
            operands: [each] + operands[1..],
            keywords: copy operation.keywords,
          }).map(items => Stock { items })
        )
      @new_stock(try any_stock(pools))
    }
    else => @change_stocks(operation)
  }
}

fn in_order(take stock: Stock) -> Stock {
  if stock.kind is :list and stock.items.all(item => item is :text(_)) {
    stock.items.sort_by(item => if item is :text(text) { copy text } else { "" })
  }

  Stock { ..stock, is_jumbled: false }
}

fn Walker.sum(edit self, first: Value, second: Value) -> List<Value>? {
  var sum = try @pool(first)
  if sum.kind is :dict or not sum.add(try @pool(second), @by_item.is_later_pass) { return none }
  @new_stock(sum)
}

fn Walker.new_stock(edit self, take stock: Stock) -> List<Value>? {
  if stock.items.size > @world.memory.max_listed { return none }
  id = @new_id()
  @world.memory.objects[id] =
    Frozen.of(:unknown(@world.memory.blur(stock.items + stock.values, none)))
  @world.memory.stocks[id] = Frozen.of(stock)
  [:object(id)]
}

// If the operation may be on any of several objects, each may also stay as it was.
fn Walker.change_stocks(edit self, operation: Operation) -> List<Value>? {
  if not is_keeping(operation.action) and operation.action is not :operator("overwrite") {
    return none
  }

  receiver = operation.operands[0]
  results: List<Value> = match (operation.action, operation.operands[1..]) {
    (:method("pop"), [key, ..]) => try @picks(receiver, key) + operation.operands[2..]
    (:method("pop"), []) => try @picks(receiver, :nothing)
    (:method("popitem" | "setdefault"), _) => return none
    (:operator("iadd" | "iand" | "ior" | "isub"), _) => [receiver]
    else => [:nothing]
  }

  targets = choices(receiver)
  for target in targets {
    :object(id) = target else return none
    before = try @stock(id)
    var after = try @changed_stock(before, operation)
    if before.kind is not :dict
        or after.items != before.items
        or operation.action is not :operator("setitem" | "overwrite") {
      @by_item.changes.increment(id)
    }

    if after.items.size > @world.memory.max_listed { return none }
    if targets.size > 1 { after = try @world.memory.either_stock(before, after, none) }
    @world.memory.stocks[id] = Frozen.of(after)
  }

  results
}

fn Walker.changed_stock(edit self, before: Stock, operation: Operation) -> Stock? {
  var stock = Stock { ..before, is_exact: false }
  is_dict = stock.kind is :dict
  match (operation.action, operation.operands[1..]) {
    (:operator("setitem" | "overwrite"), [key, value]) if is_dict => {
      if key is not :text(_) | :integer(_) { return none }
      if stock.items.find(key) is some(at) {
        stock.values[at] = value
      } else {
        stock.items.push(key)
        stock.values.push(value)
      }
    }
    (:method("update") | :operator("ior"), [:object(id)]) if is_dict => {
      more = try @stock(id)
      if more.kind is not :dict or not operation.keywords.is_empty() { return none }
      return @world.memory.either_stock(stock, more, none)
    }
    (:method("extend" | "update") | :operator("iadd" | "ior"), [more])
        | (:operator("setitem" | "overwrite"), [:made(_), more]) => {
      if is_dict or not stock.add(try @pool(more), @by_item.is_later_pass) { return none }
    }
    (:method("add" | "append"), [item])
        | (:method("insert") | :operator("setitem" | "overwrite"), [_, item]) => {
      at_front = operation.operands is [_, :integer("0"), _]
      if not stock.add(Stock { items: [item] }, @by_item.is_later_pass, at_front) { return none }
    }
    (:method("discard" | "remove"), [item]) => if not stock.may_repeat and item is not :unknown(_) {
      stock.remove(item)
    }
    (:method("pop") | :operator("delitem"), [key, ..]) if is_dict => stock.remove(key)
    (:method("sort"), _) => return in_order(stock)
    (:method("reverse"), _) => stock.items.reverse()
    (
      :method("clear" | "difference_update" | "pop") | :operator("delitem" | "iand" | "isub"),
      _,
    ) => {}
    else => return none
  }

  stock
}

// In an item's own round, what's looked up in a dict or a list is as known as if the loop's list
// were fixed. That puts the item's name in the prompt.
fn Walker.fixed_result(self, operation: Operation) -> Value? {
  if @by_item.depth == 0 { return none }
  [:object(id), key, ..] = operation.operands else return none
  stock = try @stock(id)
  match operation.action {
    :operator("unpack")
      if stock.is_exact and stock.kind is :list and key == :integer("{stock.items.size}") =>
        :tuple(stock.items)
    :method("get") if stock.is_exact and key is :text(_) =>
      stock.value_of(key) else operation.operands.get(2) else :nothing
    :operator("getitem") if stock.kind is :dict => stock.value_of(key)
    :operator("getitem") if stock.is_exact and key is :integer(digits) =>
      copy try stock.items.get(try digits.to_int())
    else => none
  }
}
