// Cuts an outline down to its questions and what decides whether they're asked.
import ./outline { Call, Entry, Fork, Jump, any_within }

// Whether a `return` among the entries leaves the function that they're in.
fn has_return(entries: [Entry]) -> Bool {
  entries.any(
    entry => entry is :jump(:returns) or entry is not :call(_) and has_return(entry.children())
  )
}

fn always_jumps(entries: [Entry]) -> Bool {
  match entries.last() {
    some(:jump(_)) => true
    some(:fork(fork)) => always_jumps(fork.then) and always_jumps(fork.otherwise)
    some(:call(call)) => always_jumps(call.entries) and not has_return(call.entries)
    else => false
  }
}

// If one side of a fork always jumps away, what follows the fork belongs under its other side.
fn nested(entries: [Entry]) -> List<Entry> {
  for at, entry in entries {
    :fork(fork) = entry else continue
    rest = entries[at + 1..]
    if always_jumps(fork.then) {
      return entries[..at] + [:fork(Fork { ..fork, otherwise: fork.otherwise + rest })]
    }

    if always_jumps(fork.otherwise) {
      return entries[..at] + [:fork(Fork { ..fork, then: fork.then + rest })]
    }
  }

  copy entries
}

// A call is shown as what's in it, unless a `return` needs to say what it leaves.
fn trimmed_call(call: Call, idle: [Jump]) -> List<Entry> {
  entries = trimmed(call.entries, idle.filter(jump => jump == :ends) + [:returns])
  matters = any_within(entries, entry => match entry {
    :question(_) | :unfollowable(_) | :jump(:ends | :crashes) => true
    :recursion(name, _) => name != call.name
    else => false
  })

  if not matters { return [] }
  is_named = has_return(entries)
    or any_within(entries, entry => entry is :recursion(name, _) and name == call.name)
  if is_named { [:call(Call { ..call, entries })] } else { entries }
}

// `idle` has the jumps that would skip nothing if they came at the end of these entries.
fn trimmed(entries: [Entry], idle: [Jump]) -> List<Entry> {
  var kept = List<Entry>()  // in reverse
  for entry in reverse nested(entries) {
    idle_here: [Jump] = if kept.is_empty() { idle } else { [] }
    match entry {
      :jump(jump) => if not idle_here.has(jump) { kept.push(entry) }
      :fork(fork) => {
        then = trimmed(fork.then, idle_here)
        otherwise = trimmed(fork.otherwise, idle_here)
        if then.size + otherwise.size > 0 { kept.push(:fork(Fork { ..fork, then, otherwise })) }
      }
      :call(call) => kept.append(trimmed_call(call, idle_here).reversed())
      :question(_) | :recursion(_, _) | :unfollowable(_) => kept.push(entry)
    }
  }

  kept.reversed()
}

pub fn tidy(entries: [Entry]) -> List<Entry> { trimmed(entries, [:ends]) }
