// What a walk through the whole script finds, in the script's order.
import ./values { Source, Turn, Value }

// A round of a loop, or else a call of a function, whose rounds are the calls that it makes of
// itself. Rounds count from 1, and 0 stands for any of them.
pub data Step { site: Int, function: Int?, round: Int, made_at: List<Turn> = [] }

// A function's calls of itself are left out, since the map has only one.
pub fn turns(steps: [Step]) -> List<Turn> {
  steps.map(step => Turn {
    site: step.site,
    round: if step.function is none { step.round } else { 0 },
  })
}

// Where a question is asked. A function's questions have a place for each call of it, and for
// each of its closures that the call may be of.
pub data Place { steps: List<Step>, site: Int }

// The sites that lead to something, whatever round it's in.
pub fn sites(steps: [Step], last: Int) -> List<Int> { steps.map(step => step.site) + [last] }

pub data Asking {
  place: Place,
  line: Int,
  wording: Text,     // the prompt, with … for each part that varies
  heading: Text?,    // a line that's printed before it and looks like a question
  gist: List<Text>,  // as in an Unknown
}

// Two prompts are taken to be the same if this is.
pub fn Asking.full_wording(self) -> Text { ([@wording] + @gist).join("\n") }

// A condition that the source alone doesn't settle.
pub data Doubt {
  source: Source,
  origin: Source?,  // what it depends on outside the script, unless the replies settle it
  opposite: Text? = none,  // a better way to negate it than with `not`
  known: List<Text> = [],  // the variables in it that are known, as in "high = 4"
  depends_on_reply: Bool = false,  // whether a reply has a part in deciding it
}

pub data Fork { doubt: Doubt, then: List<Entry>, otherwise: List<Entry> }

pub type Jump = returns | breaks | continues | raises | ends | crashes
pub data Call { name: Text, entries: List<Entry> }

// The items that a loop may get, where the script has them all and the replies pick among them.
pub data ItemList {
  labels: List<Value>,  // An item is here as many times as it may come, unless it may repeat.
  titles: List<Text>,   // how the tree shows each
  path: List<Int>,      // as in a Stock
  may_repeat: Bool,
}

pub type LoopKind =
  | unrolled  // The source tells its rounds, and each has questions of its own.
  | tries(Int)  // It's unrolled, but each round after the first only asks again.
  | retries  // It asks again after a bad reply, any number of times.
  | by_item(ItemList, origin: Source?)  // It has a round for each item, wherever that comes.
  | repeats(origin: Source?)  // One round stands for them all.

pub data Loop { source: Source, steps: List<Step>, kind: LoopKind, rounds: List<List<Entry>> }

// `steps` lead to the call that's made again.
pub data Recursion { name: Text, steps: List<Step>, is_retry: Bool }

// A place that a reply gets to. A plan can't tell a reply from any other text, so the map notes
// these for it.
pub type ReplyUse =
  // A reply has a part in deciding this condition, loop, lookup or conversion.
  | decides(Source)

  // The reply itself may be in this operand. `calls` are the sites of the calls that lead there,
  // since a helper may be given a reply by one caller and something else by the next.
  | is_operand(position: Int, source: Source, calls: List<Int>)

pub type Entry =
  | question(Asking)
  | retry(Asking)  // the previous question, asked again
  | printed(Place)  // This is only kept until the map knows whether it's a complaint.
  | starts_over(is_certain: Bool)  // at the first of several questions, after a complaint
  | fork(Fork)
  | call(Call)
  | repeat(Loop)
  | recursion(Recursion)
  | jump(Jump)
  | unfollowable(Source)
  | uses_reply(ReplyUse)

pub fn Entry.children(self) -> List<Entry> {
  match self {
    :fork(fork) => fork.then + fork.otherwise
    :call(call) => call.entries
    :repeat(repeat) => repeat.rounds.flat_map(round => round)
    :question(_)
      | :retry(_)
      | :printed(_)
      | :starts_over(_)
      | :recursion(_)
      | :jump(_)
      | :unfollowable(_)
      | :uses_reply(_) => []
  }
}

// Whether any of the entries, or anything inside them, passes the test.
pub fn any_within(entries: [Entry], test: fn(Entry) -> Bool) -> Bool {
  entries.any(entry => test(entry) or any_within(entry.children(), test))
}

// Whether the first question among the entries is the previous one, asked again.
pub fn starts_with_retry(entries: [Entry]) -> Bool {
  first = entries.first_where(entry => not askings([entry]).is_empty()) else return false
  first is :retry(_) or starts_with_retry(first.children())
}

// The questions among the entries and inside them, including those that are asked again.
pub fn askings(entries: [Entry]) -> List<Asking> {
  entries.flat_map(entry => match entry {
    :question(asking) | :retry(asking) => [asking]
    else => askings(entry.children())
  })
}
