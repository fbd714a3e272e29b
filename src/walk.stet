// Walks through the script without running it. Where a condition is unknown, it walks both ways and
// joins what they leave. No reply is known, so the walk meets every question.
import ./library
import ./memory { Memory, Scope, module_scope }
import ./outline { Asking, Entry, Fork, Place }
import ./syntax { Application, Assignment, Branch, NodeId, Script, Variable }
import ./values { Operation, Python, Raised, Source, Unknown, Value }

part walk_operations

// The script's state on one way through it.
type World { memory: Memory = Memory {}, heading: Text? = none }

fn World.join(edit self, other: World, origin: Source?) { @memory.join(other.memory, origin) }

type Arrival { world: World, value: Value }

// One way through a node. It has no arrival if it jumped elsewhere.
type Leg { arrival: Arrival?, entries: List<Entry> }

// The way that's being walked has jumped elsewhere, so it doesn't reach the end of the node.
type Diverted {}

type Walker {
  script: read Script,
  world: World,
  scope: Int = module_scope,
  next_id: Int = module_scope + 1,
  entries: List<Entry> = [],
}

fn Walker.new(script: Script) -> Walker {
  var world = World {}
  world.memory.scopes[module_scope] = Scope { parent: none }
  Walker { script, world }
}

pub fn map(script: Script) -> List<Entry> {
  var walker = Walker(script)
  walker.follow(script.body).entries
}

fn Walker.run(edit self, id: NodeId) -> Value {
  script = @script
  match script.nodes[id] {
    :constant(value) => value
    :variable(variable, source) => @load(variable, source)
    :assign(assignment) => @assign(assignment)
    :sequence(nodes) => {
      var value = Value.nothing
      for node in nodes { value = @run(node) }
      value
    }
    :apply(application) => @apply(application)
    :truth(node, source) => @truth(@run(node), source)
    :branch(branch) => @branch(branch)
    :unfollowable(source) => @lose_track(source)
  }
}

fn Walker.take_world(edit self) -> World { replace(edit @world, World {}) }

// Walks a node from the current world, which it uses up.
fn Walker.follow(edit self, id: NodeId) -> Leg {
  outer = replace(edit @entries, [])
  arrival: Arrival? = (Arrival { value: @run(id), world: @take_world() }) catch Diverted {} { none }
  Leg { arrival, entries: replace(edit @entries, outer) }
}

// Carries on from where several ways meet. `origin` is what decides between them.
fn Walker.meet(edit self, take arrivals: List<Arrival>, origin: Source?) -> Value {
  arrivals.reverse()
  Arrival { world, value: first } = arrivals.pop() else fail Diverted {}
  @world = world
  var value = first
  while arrivals.pop() is some(arrival) {
    @world.join(arrival.world, origin)
    value = @world.memory.either(value, arrival.value, origin)
  }

  value
}

fn Walker.branch(edit self, branch: Branch) -> Value {
  test = @run(branch.test)
  if test is :bool(holds) {
    return @run(if holds { branch.then } else { branch.otherwise })
  }

  origin = @world.memory.reach([test]).summary.origin
  before = copy @world
  then = @follow(branch.then)
  @world = before
  otherwise = @follow(branch.otherwise)
  source = branch.source
  @entries.push(:fork(Fork { source, origin, then: then.entries, otherwise: otherwise.entries }))
  @meet([take then.arrival, take otherwise.arrival].filter_map(each => each), origin)
}

fn Walker.throw(edit self, raised: Raised) -> never {
  @entries.push(:ends(raised.is_clean_exit))
  fail Diverted {}
}

// For code that may ask questions which can't be found.
fn Walker.lose_track(edit self, source: Source) -> Value {
  @entries.push(:unfollowable(source))
  :unknown(Unknown { origin: source })
}

fn Walker.load(edit self, variable: Variable, source: Source) -> Value {
  scope = @world.memory.scope(@scope)
  value = scope.variables.get(variable.name) else {
    if variable.is_builtin { return @named(variable.name, source) }
    @throw(error("NameError", "name '{variable.name}' is not defined"))
  }

  if variable.is_builtin and scope.maybe_unset.has(variable.name) {
    return @world.memory.either(value, :named(variable.name), source)
  }

  if value is :named(name) { @named(name, source) } else { value }
}

fn error(class: Str, message: Str) -> Raised {
  Raised { classes: [class, "Exception", "BaseException"], message, is_clean_exit: false }
}

fn Walker.assign(edit self, assignment: Assignment) -> Value {
  value = @run(assignment.value)
  @bind(@scope, assignment.target.name, value)
  value
}

fn Walker.bind(edit self, id: Int, name: Str, value: Value) {
  // Nothing keeps track of how much of an iterator has been read, so it can't be read twice.
  kept = if value is :iterator(_) { :unknown(@world.memory.forget([value], none)) } else { value }
  edit scope = @world.memory.scope(id)
  scope.variables[name] = kept
  _ = scope.maybe_unset.swap_remove(name)
}

// What's known of the text that Python would show for a value.
fn Walker.wording(edit self, value: Value, source: Source) -> Text {
  shown = if value is :text(_) {
    value
  } else {
    @compute(
      Operation { action: :operator("format"), operands: [value, :text("s"), :text("")] },
      source,
    )
  }

  match shown {
    :text(text) => text
    :unknown(Unknown { wording: some(text), .. }) => text
    else => "…"
  }
}

fn Walker.print(edit self, arguments: [Value]) {
  if arguments is [:text(text)] and (text.trim().ends_with("?") or text.trim().ends_with(":")) {
    @world.heading = text.trim()
  }
}

fn Walker.ask(edit self, prompt: Value, at: Application) -> Value {
  wording = @wording(prompt, at.source)
  heading = @world.heading.take()
  place = Place { site: at.site }
  @entries.push(:question(Asking { place, line: at.source.line, wording, heading }))
  :unknown(Unknown {})
}
