// Walks through the script without running it. Where a condition is unknown, it walks both ways and
// joins what they leave. To map the script, it takes every reply as unknown, and so meets every
// question. To plan for a machine, it gives that machine's replies, and stops at a question that's
// only asked on some of the ways.
import ./answers { Machine }
import ./library
import ./memory { Memory, Scope, module_scope }
import ./outline { Asking, Entry, Fork, Place }
import ./questions { Questions }
import ./route { Ending, Obstacle, Plan, Question, Refusal, Route }
import ./syntax { Application, Assignment, Branch, NodeId, Script, Variable }
import ./values { Operation, Python, Raised, Source, Unknown, Value }

part walk_operations, walk_questions

// The script's state on one way through it.
type World { memory: Memory = Memory {}, heading: Text? = none }

fn World.join(edit self, other: World, origin: Source?) { @memory.join(other.memory, origin) }

type Arrival { world: World, value: Value }

// One way through a node. It has no arrival if it jumped elsewhere.
type Leg { arrival: Arrival?, entries: List<Entry> }

// The way that's being walked has jumped elsewhere, so it doesn't reach the end of the node.
type Diverted {}

// A way that has jumped, and is waiting for the walk to reach the place where it lands.
type Exit {
  raised: Raised,
  source: Source,
  origin: Source?,  // what decides whether it's taken
  is_conditional: Bool,
}

// A condition that isn't known, on the way to where the walk is now.
type Doubt { source: Source, origin: Source? }

type Planning { questions: read Questions, route: Route, obstacle: Obstacle? = none }

type Walker {
  script: read Script,
  planning: Planning?,  // none while mapping
  world: World,
  scope: Int = module_scope,
  next_id: Int = module_scope + 1,
  doubts: List<Doubt> = [],
  exits: List<Exit> = [],
  entries: List<Entry> = [],
}

fn Walker.new(script: Script, take planning: Planning?) -> Walker {
  var world = World {}
  world.memory.scopes[module_scope] = Scope { parent: none }
  Walker { script, planning, world }
}

pub fn map(script: Script) -> List<Entry> {
  var walker = Walker(script, none)
  (walker.follow(script.body) catch Refusal(_) { panic("a map has no answers to refuse") }).entries
}

pub fn plan(script: Script, questions: Questions, machine: Machine) -> Plan {
  var walker = Walker(script, Planning { questions, route: Route(machine) })
  ending = walker.finish(script.body) catch Refusal(refusal) { :refused(refusal) }
  planning = walker.planning else panic("it was made with one")
  Plan { replies: planning.route.replies, ending }
}

fn Walker.finish(edit self, body: NodeId) -> Ending {
  reaches_end = @follow(body).arrival is not none
  if @planning?.obstacle is some(obstacle) { return :stopped(obstacle) }

  // A failure that only some ways lead to is down to something unknowable, not to the answers.
  can_succeed = reaches_end or @exits.any(exit => exit.raised.is_clean_exit)
  failure = @exits.last_where(exit => {
    not exit.raised.is_clean_exit and not (exit.is_conditional and can_succeed)
  }) else return :complete

  :refused(:script_fails(failure.source.line, failure.raised))
}

fn Walker.run(edit self, id: NodeId) -> Value {
  script = @script
  match script.nodes[id] {
    :constant(value) => value
    :variable(variable, source) => @load(variable, source)
    :assign(assignment) => @assign(assignment)
    :sequence(nodes) => {
      var value = Value.nothing
      for node in nodes { value = @run(node) }
      value
    }
    :apply(application) => @apply(application)
    :truth(node, source) => @truth(@run(node), source)
    :branch(branch) => @branch(branch)
    :unfollowable(source) => @lose_track(source)
  }
}

fn Walker.take_world(edit self) -> World { replace(edit @world, World {}) }

// Walks a node from the current world, which it uses up.
fn Walker.follow(edit self, id: NodeId) -> Leg {
  outer = replace(edit @entries, [])
  arrival: Arrival? = (Arrival { value: @run(id), world: @take_world() }) catch Diverted {} { none }
  Leg { arrival, entries: replace(edit @entries, outer) }
}

// Carries on from where several ways meet. `origin` is what decides between them.
fn Walker.meet(edit self, take arrivals: List<Arrival>, origin: Source?) -> Value {
  arrivals.reverse()
  Arrival { world, value: first } = arrivals.pop() else fail Diverted {}
  @world = world
  var value = first
  while arrivals.pop() is some(arrival) {
    @world.join(arrival.world, origin)
    value = @world.memory.either(value, arrival.value, origin)
  }

  value
}

fn Walker.branch(edit self, branch: Branch) -> Value {
  test = @run(branch.test)
  if test is :bool(holds) {
    return @run(if holds { branch.then } else { branch.otherwise })
  }

  origin = @world.memory.reach([test]).summary.origin
  before = copy @world
  @doubts.push(Doubt { source: branch.source, origin })
  then = @follow(branch.then)
  @world = before
  otherwise = @follow(branch.otherwise)
  _ = @doubts.pop()
  source = branch.source
  @entries.push(:fork(Fork { source, origin, then: then.entries, otherwise: otherwise.entries }))
  @meet([take then.arrival, take otherwise.arrival].filter_map(each => each), origin)
}

// What outside the script decides whether the walk gets here, leaving out the first `skipped`
// exits.
fn Walker.origin(self, skipped: Int = 0) -> Source? {
  if @doubts.first_where(doubt => doubt.origin is not none) is some(doubt) { return doubt.origin }
  @exits[skipped..].first_where(exit => exit.origin is not none)?.origin
}

fn Walker.throw(edit self, raised: Raised, source: Source) -> never {
  @entries.push(:ends(raised.is_clean_exit))
  origin = @origin(skipped: @exits.size)
  @exits.push(Exit { raised, source, origin, is_conditional: not @doubts.is_empty() })
  fail Diverted {}
}

fn Walker.load(edit self, variable: Variable, source: Source) -> Value {
  scope = @world.memory.scope(@scope)
  value = scope.variables.get(variable.name) else {
    if variable.is_builtin { return @named(variable.name, source) }
    @throw(error("NameError", "name '{variable.name}' is not defined"), source)
  }

  if variable.is_builtin and scope.maybe_unset.has(variable.name) {
    return @world.memory.either(value, :named(variable.name), source)
  }

  if value is :named(name) { @named(name, source) } else { value }
}

fn error(class: Str, message: Str) -> Raised {
  Raised { classes: [class, "Exception", "BaseException"], message, is_clean_exit: false }
}

fn Walker.assign(edit self, assignment: Assignment) -> Value {
  value = @run(assignment.value)
  @bind(@scope, assignment.target.name, value)
  value
}

fn Walker.bind(edit self, id: Int, name: Str, value: Value) {
  // Nothing keeps track of how much of an iterator has been read, so it can't be read twice.
  kept = if value is :iterator(_) { :unknown(@world.memory.forget([value], none)) } else { value }
  edit scope = @world.memory.scope(id)
  scope.variables[name] = kept
  _ = scope.maybe_unset.swap_remove(name)
}
