// What a walk through the whole script finds, in the script's order.
import ./values { Source }

// A call of one of the script's functions. If that calls itself, `round` counts the calls.
pub data Step { site: Int, function: Int, round: Int }

// Where a question is asked. A function's questions have a place for each call of it.
pub data Place { steps: List<Step>, site: Int }

pub data Asking {
  place: Place,
  line: Int,
  wording: Text,   // the prompt, with … for each part that varies
  heading: Text?,  // a line that's printed before it and looks like a question
}

// A condition that the source alone doesn't settle.
pub data Doubt {
  source: Source,
  origin: Source?,         // what it depends on outside the script, unless the replies settle it
  opposite: Text? = none,  // a better way to negate it than with `not`
}

pub data Fork { doubt: Doubt, then: List<Entry>, otherwise: List<Entry> }

pub type Jump = returns | ends | crashes
pub data Call { name: Text, entries: List<Entry> }

pub type Entry =
  | question(Asking)
  | fork(Fork)
  | call(Call)
  | recursion(name: Text, steps: List<Step>)  // The steps lead to the call that's made again.
  | jump(Jump)
  | unfollowable(Source)

pub fn Entry.children(self) -> List<Entry> {
  match self {
    :fork(fork) => fork.then + fork.otherwise
    :call(call) => call.entries
    :question(_) | :recursion(_, _) | :jump(_) | :unfollowable(_) => []
  }
}

// Whether any of the entries, or anything inside them, passes the test.
pub fn any_within(entries: [Entry], test: fn(Entry) -> Bool) -> Bool {
  entries.any(entry => test(entry) or any_within(entry.children(), test))
}
