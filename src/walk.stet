// Walks through the script without running it. Where a condition is unknown, it walks both ways and
// joins what they leave. To map the script, it takes every reply as unknown, and so meets every
// question. To plan for a machine, it gives that machine's replies, and stops at a question that's
// only asked on some of the ways.
import ./answers { Machine }
import ./changes { Change, Changes, Mark, Root, Spot }
import ./complaints { Verdicts }
import ./library { Reach }
import ./memory { Memory, Pass, Scope, module_scope }
import ./operators
import ./outline {
  Asking, Call, Doubt, Entry, Fork, ItemList, LoopKind, Place, Recursion, ReplyUse, Step,
}
import ./questions { Questions }
import ./recent { Holder, Printed, Recent, Round, Sighting }
import ./route { Ending, Obstacle, Plan, Question, Refusal, Route }
import ./shell
import ./shortcuts
import ./stocks { Stock }
import ./syntax {
  Access, Application, Assignment, Attempt, Branch, ClassDefinition, Form, Handler, Loop,
  MemberKind, NodeId, Outcome, Parameters, Priming, Script, Stated, Use, Variable, With,
}
import ./values {
  Action, Closure, Computed, Held, Instance, Kind, Maker, Object, Operation, Python, Raised, Source,
  Split, Unknown, Value,
}

part walk_callbacks
part walk_changes
part walk_checks
part walk_classes
part walk_collections
part walk_commands
part walk_enums
part walk_exceptions
part walk_facts
part walk_functions
part walk_held
part walk_items
part walk_iterators
part walk_kinds
part walk_library
part walk_loops
part walk_managers
part walk_operations
part walk_questions
part walk_sorting
part walk_stocks
part walk_variables

// The script's state on one way through it.
type World {
  memory: Memory = Memory {},
  recent: Recent = Recent {},
  replies: Size = 0,        // how many it has certainly read
  has_asked: Bool = false,  // whether every way here has met a question
  mishap: Source? = none,   // something that has failed on one of the ways here

  // If every way here has started a round over, no plan gets further in the loops that are older
  // than this id.
  refused_at: Int? = none,
  out_of_step: Source? = none,   // what makes the ways here read different numbers of replies
  pins: Map<Text, Pin> = Map(),  // by the facts' expressions
}

fn World.join(edit self, other: World, origin: Source?) {
  @memory.join(other.memory, origin)
  @recent.join(other.recent)
  @out_of_step = @out_of_step else other.out_of_step
  @mishap = @mishap else other.mishap
  if other.refused_at is none { @refused_at = none }
  for expression, theirs in other.pins { @pins.get_or_insert(expression, theirs).join(theirs) }
  @has_asked = @has_asked and other.has_asked
  if @replies != other.replies {
    @replies = min(@replies, other.replies)
    @out_of_step = @out_of_step else origin else @mishap else panic("only a mishap skips a reply")
  }
}

fn World.differs_from(self, earlier: World, loop_id: Int, number: Int) -> Bool {
  @memory.has_changed_in(Pass { earlier: earlier.memory, loop_id, number })
    or @recent.differs_from(earlier.recent)
}

type Arrival { world: World, value: Value }

// One way through a node. It has no arrival if it jumped elsewhere.
type Leg { arrival: Arrival?, entries: List<Entry> }

// The way that's being walked has jumped elsewhere, so it doesn't reach the end of the node.
type Diverted {}

type Target = caller | loop_end | next_round | handler(Raised)

// A way that has jumped, and is waiting for the walk to reach the place where it lands.
type Exit {
  target: Target,
  arrival: Arrival,
  source: Source,
  origin: Source?,  // what decides whether it's taken
  is_conditional: Bool,
}

type Stop { obstacle: Obstacle, replies: Size }
type Planning { route: Route, stop: Stop? = none }

type Walker {
  script: read Script,
  questions: read Questions,
  planning: Planning?,  // none while mapping
  world: World,
  next_id: Int = module_scope + 1,
  effort: Int = 0,
  entries: List<Entry> = [],

  // What's around the node that's being walked.
  scope: Int = module_scope,
  steps: List<Step> = [],
  frames: List<Frame> = [],
  doubts: List<Doubt> = [],  // the conditions that aren't known
  handling: List<Caught> = [],

  // The ways that have left it.
  exits: List<Exit> = [],
  mishaps: List<Mishap>? = none,  // for the nearest `try`, if there is one

  // Each of these is the business of the part that declares its type.
  by_item: ByItem = ByItem {},
  checks: Checks = Checks {},
  classes: Map<Int, Class> = Map(),
  factories: Factories = Map(),
  retrying: Retrying = Retrying {},
  stating: Stating = Stating {},
  tracing: Tracing = Tracing {},
  unknowns: Unknowns = Unknowns {},
}

// A map lists what a value may be to name a loop's columns. A plan only needs it for command lines.
const max_mapped_items = 2_000
const max_command_words = 8

fn Walker.new(script: Script, questions: Questions, take planning: Planning?) -> Walker {
  var world = World {
    memory: Memory {
      max_listed: if planning is none { max_mapped_items } else { max_command_words },
      is_plan: planning is not none,
      has_facts: planning is some(each) and not each.route.machine.facts.is_empty(),
    },
  }

  world.memory.scopes[module_scope] = Scope { parent: none }
  Walker { script, questions, planning, world }
}

fn map_with(script: Script, questions: Questions) -> List<Entry> {
  var walker = Walker(script, questions, none)
  var leg = walker.follow(script.body) catch Refusal(_) { panic("a map has no answers to refuse") }
  if edit leg.arrival is some(end) { walker.retrying.verdicts.note(edit end.world.recent, []) }
  for edit exit in walker.exits {
    walker.retrying.verdicts.note(edit exit.arrival.world.recent, [])
  }

  walker.retrying.verdicts.apply(leg.entries)
}

// The first walk finds the loops that ask several questions, which the second needs to know.
pub fn map(script: Script) -> List<Entry> {
  map_with(script, Questions(map_with(script, Questions([]))))
}

pub fn plan(script: Script, questions: Questions, machine: Machine) -> Plan {
  var walker = Walker(script, questions, Planning { route: Route(machine) })
  ending = walker.finish(script.body) catch Refusal(refusal) { :refused(refusal) }
  planning = walker.planning else panic("it was made with one")
  if planning.stop is some(stop) and ending is :stopped(_) {
    return planning.route.stop(stop.obstacle, stop.replies)
  }

  planning.route.end(ending)
}

fn Walker.finish(edit self, body: NodeId) -> Ending {
  reaches_end = @follow(body).arrival is not none
  if @planning?.stop is some(stop) { return :stopped(stop.obstacle) }

  // A failure that only some ways lead to is down to something unknowable, not to the answers.
  can_succeed = reaches_end or @exits.any(exit => exit.target.is_clean_exit())
  for exit in reverse @exits {
    :handler(raised) = exit.target else panic("any other jump has landed")
    if raised.is_clean_exit { continue }
    decider = exit.origin
      else if is_deliberate(raised, exit.source) { origin_of(@exits) } else { none }
    if can_succeed and decider is some(origin) and @checks.deciders.has(origin) {
      return :stopped(:unfollowable(origin))
    }

    if can_succeed and exit.is_conditional { continue }
    return :refused(:script_fails(exit.source.line, raised))
  }

  if not can_succeed { return :refused(:never_ends) }

  check = @checks.open.first() else return :complete
  edit planning = @planning else panic("only a plan finishes")
  planning.stop = check.stop
  :stopped(check.stop.obstacle)
}

fn Target.is_clean_exit(self) -> Bool { self is :handler(raised) and raised.is_clean_exit }

fn Target.is_failure(self) -> Bool { self is :handler(raised) and not raised.is_clean_exit }

fn Walker.run(edit self, id: NodeId) -> Value {
  script = @script
  match script.nodes[id] {
    :constant(value) => value
    :variable(variable, source) => @load(variable, source)
    :assign(assignment) => @assign(assignment)
    :sequence(nodes) => {
      var value = Value.nothing
      for node in nodes { value = @run(node) }
      value
    }
    :apply(application) => @apply(application)
    :truth(node, source) => @traced_truth(@run(node), source)
    :branch(branch) => @branch(branch)
    :repeat(repeat) => @repeat(repeat)
    :asks_for_loop(priming) => @ask_for_loop(priming)
    :breaks(source) => @jump(:loop_end, :nothing, source)
    :continues(source) => @jump(:next_round, :nothing, source)
    :attempt(attempt) => @attempt(attempt)
    :cleanup(body, final) => @cleanup(body, final)
    :within(block) => @within(block)
    :raises(node, source) => @raise(node, source)
    :define(function, defaults) => @define(function, @run_all(defaults))
    :define_class(class) => @define_class(class)
    :returns(node, source) => {
      value = @run(node)
      if value is :unknown(unknown) { @note_verdict(unknown.origin) }
      @jump(:caller, value, source)
    }
    :argument(argument, node) => @run_argument(argument, node)
    :stated(stated) => @run_stated(stated)
    :unfollowable(source) => @lose_track(source)
  }
}

fn Walker.run_all(edit self, nodes: [NodeId]) -> List<Value> {
  var values = List<Value>()
  for node in nodes { values.push(@run(node)) }
  values
}

fn Walker.new_id(edit self) -> Int {
  @next_id += 1
  @next_id - 1
}

fn Walker.take_world(edit self) -> World { replace(edit @world, World {}) }

// Walks a part of the script from the current world, which it uses up.
fn Walker.leg(edit self, walk: fn(edit Walker) -> Value fails Diverted | Refusal) -> Leg {
  outer = replace(edit @entries, [])
  arrival: Arrival? = (Arrival { value: walk(edit self), world: @take_world() }) catch Diverted {} {
    none
  }

  Leg { arrival, entries: replace(edit @entries, outer) }
}

fn Walker.follow(edit self, id: NodeId) -> Leg { @leg(walker => walker.run(id)) }

// Carries on from where several ways meet. `origin` is what decides between them.
fn Walker.meet(edit self, take arrivals: List<Arrival>, origin: Source?) -> Value {
  arrivals.reverse()
  Arrival { world, value: first } = arrivals.pop() else fail Diverted {}
  @world = world
  var value = first
  is_join = not arrivals.is_empty()
  while arrivals.pop() is some(arrival) {
    @world.join(arrival.world, origin)
    @world.recent.agree_on_heading(arrival.world.recent)
    value = @world.memory.either(value, arrival.value, origin)
  }

  if is_join { @identify_all() }
  value
}

fn Walker.branch(edit self, branch: Branch) -> Value {
  test = @run(branch.test)
  if test is :bool(holds) {
    @note_known_test(branch.source)
    return @run(if holds { branch.then } else { branch.otherwise })
  }

  found = @world.memory.reach([test])
  var origin = found.summary.origin

  // A plan that has lost track of a reply, as in a zip() that's kept, has nothing else to blame.
  if origin is none {
    @note_held(test, 0, branch.source)
    if @map_had_reply(0, branch.source) { origin = branch.source }
  }

  @note_verdict(origin)
  @note_unknown_test(branch.source, origin)
  known: List<Text> = if @planning is none { @known_values(branch.mentions) } else { [] }
  doubt = Doubt {
    source: branch.source,
    origin,
    opposite: branch.opposite,
    known,
    depends_on_reply: found.depends_on_reply,
  }

  var value =
    @fork(doubt, (walker, holds) => walker.run(if holds { branch.then } else { branch.otherwise }))

  // As in `reply == "y" and os.path.exists("log")`.
  if origin is none and edit value is :unknown(unknown) and unknown.origin is not none {
    unknown.depends_on_reply = true
  }

  value
}

fn Walker.repr(self, value: Value) -> Text? {
  memory = @world.memory
  operation = Operation { action: :call, operands: [:named("repr"), value] }
  shown = Python.compute(operation, memory.objects_in(memory.reach([value])), @next_id)
  if shown is :known(:text(text), _) { text } else { none }
}

const max_shown_size = 80

// The values of those variables that are known, and short enough to show.
fn Walker.known_values(self, variables: [Variable]) -> List<Text> {
  memory = @world.memory
  variables.filter_map(variable => {
    value = try memory.scope(memory.outer_scope(@scope, variable.hops)).variables.get(variable.name)
    if memory.parts(value).size > max_shown_size { return none }
    text = try @repr(value)
    if text.size > max_shown_size or value is :named(_) or is_enum(value) { return none }
    "{variable.name.cut('$').0} = {text}"
  })
}

// Walks both sides of a condition that isn't known.
fn Walker.fork(
  edit self,
  doubt: Doubt,
  side: fn(edit Walker, Bool) -> Value fails Diverted | Refusal,
) -> Value {
  before = copy @world
  @doubts.push(doubt)
  then = @leg(walker => side(edit walker, true))
  @world = before
  otherwise = @leg(walker => side(edit walker, false))
  _ = @doubts.pop()
  @entries.push(:fork(Fork { doubt, then: then.entries, otherwise: otherwise.entries }))
  @meet([take then.arrival, take otherwise.arrival].filter_map(each => each), doubt.origin)
}

fn origin_of(exits: [Exit]) -> Source? {
  exits.first_where(exit => exit.origin is not none)?.origin
}

// What outside the script decides whether the conditions around the walk hold.
fn Walker.origin(self) -> Source? {
  @doubts.first_where(doubt => doubt.origin is not none)?.origin
}

fn Walker.jump(edit self, take target: Target, take value: Value, source: Source) -> never {
  @entries.push(:jump(match target {
    :caller => :returns
    :loop_end => :breaks
    :next_round => :continues
    :handler(raised) if raised.is_clean_exit => :ends
    :handler(raised) if @mishaps is none or raised.classes.has("SystemExit") => :crashes
    :handler(_) => :raises
  }))

  arrival = Arrival { world: @take_world(), value }
  is_conditional = not @doubts.is_empty()
  @exits.push(Exit { target, arrival, source, origin: @origin(), is_conditional })
  fail Diverted {}
}

fn Walker.throw(edit self, take raised: Raised, source: Source) -> never {
  if not raised.is_clean_exit {
    if @is_in_method() {
      @fail_in_method(raised, source)
    } else {
      @fail_in_plain_code(raised, source)
    }
  }

  @jump(:handler(raised), :nothing, source)
}

// Carries on from `arrival` and from the exits since `mark` that were heading for `target`.
fn Walker.land(edit self, mark: Int, target: Target, take arrival: Arrival?) -> Value {
  origin = origin_of(@exits[mark..])
  var arrivals = List<Arrival>()
  if take arrival is some(last) { arrivals.push(last) }
  for exit in take @exits.split_off(mark) {
    if exit.target == target {
      arrivals.push(exit.arrival)
    } else {
      // It's only taken if the ones that land here aren't.
      @exits.push(Exit { ..exit, origin: exit.origin else origin })
    }
  }

  @meet(arrivals, origin)
}

fn Walker.load(edit self, variable: Variable, source: Source) -> Value {
  scope = @world.memory.scope(@world.memory.outer_scope(@scope, variable.hops))
  if scope.volatile.has(variable.name) {
    held = @world.memory.held([scope.variables.get(variable.name) else :nothing])
    return :unknown(Unknown { origin: source, held })
  }

  value = scope.variables.get(variable.name) else {
    if variable.is_builtin { return @named(variable.name, source) }
    is_local = variable.hops == 0 and @scope != module_scope
    classes = if is_local {
      name_errors
    } else {
      name_errors.filter(class => class != "UnboundLocalError")
    }

    message = "name '{variable.name}' is not defined"
    @throw(Raised { classes, message, is_clean_exit: false }, source)
  }

  if variable.is_builtin and scope.maybe_unset.has(variable.name) {
    return @world.memory.either(value, :named(variable.name), source)
  }

  if scope.maybe_unset.has(variable.name) { @may_fail(name_errors, source, source) }
  if value is :named(name) { @named(name, source) } else { value }
}

fn error(class: Str, message: Str) -> Raised {
  Raised { classes: [class, "Exception", "BaseException"], message, is_clean_exit: false }
}

fn Walker.assign(edit self, assignment: Assignment) -> Value {
  name = assignment.target.name
  scope = @world.memory.outer_scope(@scope, assignment.target.hops)
  value = @run_for(Holder { scope, name }, assignment)
  if assignment.purpose is :keeps or assignment.purpose is :steps and @planning is none {
    @world.recent.note_change(scope)
  }

  if assignment.held is some(held) { @world.recent.note_held_reply(held.inner_loop) }
  if assignment.flag is some(flag) and @world.memory.scope(scope).may_differ(name, value) {
    @world.recent.note_flag(flag.inner_loop)
  }

  if @world.memory.scope(scope).exposed.has(name) { @release([value], assignment.source) }
  @bind(scope, name, value)
  value
}

fn Walker.bind(edit self, id: Int, name: Str, value: Value) {
  // Nothing keeps track of how much of an iterator has been read, so it can't be read twice.
  // The translator's own variables, which start with $, are only read once.
  is_lost = value is :iterator(_) and not name.starts_with("$")
  kept = if is_lost { :unknown(@world.memory.forget([value], none)) } else { @identify(value) }
  edit scope = @world.memory.scope(id)
  scope.variables[name] = kept
  _ = scope.maybe_unset.swap_remove(name)
}
