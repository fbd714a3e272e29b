import ./values { Action, Python, Unknown }

const samples: List<Value> = [
  :text("a"),
  :text("1"),
  :text("z"),
  :integer("0"),
  :integer("1"),
  :integer("-1"),
  :integer("9"),
  :bool(true),
  :unknown(Unknown {}),
  :object(0),
  :object(1),
  :object(2),
  :object(3),
  :tuple([:text("a"), :object(0)]),
  :named("len"),
  :iterator(Operation { action: :call, operands: [:named("zip")] }),
]

const objects: List<Object> = [
  :list([:text("a"), :unknown(Unknown {})]),
  :dict([:text("a"), :integer("1")], [:object(0), :text("b")]),
  :set([:text("a")]),
  :unknown(Unknown {}),
]

test "a shortcut gives what Python does" {
  action = each(
    Action.call,
    :operator("getitem"),
    :operator("setitem"),
    :operator("overwrite"),
    :operator("in"),
    :method("get"),
    :method("append"),
  )

  var memory = Memory {}
  for id, object in objects { memory.objects[id] = Frozen.of(object) }
  pairs = samples.flat_map(first => samples.map(second => [first][..] + [second]))
  triples = pairs.flat_map(pair => samples.map(third => pair + [third]))
  var taken = 0
  for operands in pairs + triples {
    operation = Operation { action, operands }
    var after = copy memory
    value = apply(operation, edit after) else {
      expect after == memory
      continue
    }

    sent = memory.objects_in(memory.reach(operands))
    changed = sent.keys().filter(id => after.object(id) != objects[id])
    expect Python.compute(operation, sent, objects.size)
      == :known(value, Map.of(changed, id => (id, copy after.object(id))))
    expect after.objects.all((id, object) => changed.has(id) or object.value == objects[id])
    taken += 1
  }

  expect taken > 0
}
