// Carries out the commonest operations on one item of a list, a tuple or a dict. Python would have
// to be sent all of the items, which makes a loop over a long table take minutes.
import ./memory { Memory }
import ./values { Object, Operation, Value }

fn item_at(items: [Value], digits: Str) -> Value? { copy try items.get(try digits.to_int()) }

// Only a text is looked up in a dict, since it's equal to no key but the same text.
fn look(operation: Operation, memory: Memory) -> Value? {
  match (operation.action, operation.operands[..]) {
    (:call, [:named("len"), :object(id)]) => match memory.object(id) {
      :list(items) | :dict(_, items) => :integer("{items.size}")
      else => none
    }
    (:operator("getitem"), [:tuple(items), :integer(digits)]) => item_at(items, digits)
    (:operator("getitem"), [:object(id), :integer(digits)]) if memory.object(id) is :list(items) =>
      item_at(items, digits)
    (:operator("in"), [:text(key), :object(id)]) if memory.object(id) is :dict(keys, _) =>
      :bool(keys.has(:text(key)))
    (:operator("getitem"), [:object(id), :text(key)]) if memory.object(id) is :dict(keys, items) =>
      items[try keys.find(:text(key))]
    (:method("get"), [:object(id), :text(key)] | [:object(id), :text(key), _])
      if memory.object(id) is :dict(keys, items) => if keys.find(:text(key)) is some(at) {
        items[at]
      } else {
        operation.operands.get(2) else :nothing
      }
    else => none
  }
}

// Returns false if it hasn't. It leaves an iterator to Python, which doesn't keep one.
fn store(edit object: Object, operation: Operation) -> Bool {
  if operation.operands.last() is some(:iterator(_)) { return false }

  if operation.action is :method("append")
      and operation.operands is [_, item]
      and edit object is :list(items) {
    items.push(item)
    return true
  }

  if operation.action is :operator("setitem" | "overwrite")
      and operation.operands is [_, :text(key), item]
      and edit object is :dict(keys, items) {
    if keys.find(:text(key)) is some(at) {
      items[at] = item
    } else {
      keys.push(:text(key))
      items.push(item)
    }

    return true
  }

  false
}

// For anything else, and anything that would fail, this changes nothing and returns none.
pub fn apply(operation: Operation, edit memory: Memory) -> Value? {
  if not operation.keywords.is_empty() { return none }
  if operation.action is not :method("append") | :operator("setitem" | "overwrite") {
    return look(operation, memory)
  }

  [:object(id), ..] = operation.operands else return none
  if memory.objects[id].edit_value(object => store(edit object, operation)) {
    :nothing
  } else {
    none
  }
}
