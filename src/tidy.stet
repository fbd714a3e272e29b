// Cuts an outline down to its questions and what decides whether they're asked.
import ./outline { Call, Entry, Fork, Jump, Loop, Recursion, any_within }

// Whether there's a jump of this kind that leaves the entries, and not just a part of them.
pub fn has_jump(entries: [Entry], jump: Jump) -> Bool {
  entries.any(entry => match entry {
    :jump(found) => found == jump
    :call(_) if jump is :returns => false
    :repeat(_) if jump is :breaks | :continues => false
    else => has_jump(entry.children(), jump)
  })
}

fn always_jumps(entries: [Entry]) -> Bool {
  match entries.last() {
    some(:jump(jump)) => jump is not :raises  // What follows a `raise` may be its handler.
    some(:fork(fork)) => always_jumps(fork.then) and always_jumps(fork.otherwise)
    some(:call(call)) => always_jumps(call.entries) and not has_jump(call.entries, :returns)
    else => false
  }
}

// If one side of a fork always jumps away, what follows the fork belongs under its other side.
fn nested(entries: [Entry]) -> List<Entry> {
  for at, entry in entries {
    :fork(fork) = entry else continue
    rest = entries[at + 1..]
    if always_jumps(fork.then) {
      return entries[..at] + [:fork(Fork { ..fork, otherwise: fork.otherwise + rest })]
    }

    if always_jumps(fork.otherwise) {
      return entries[..at] + [:fork(Fork { ..fork, then: fork.then + rest })]
    }
  }

  copy entries
}

// A call is shown as what's in it, unless a `return` needs to say what it leaves.
fn trimmed_call(call: Call, idle: [Jump]) -> List<Entry> {
  entries = trimmed(call.entries, idle.filter(jump => jump == :ends) + [:returns])
  matters = any_within(entries, entry => match entry {
    :question(_)
      | :retry(_)
      | :starts_over(_)
      | :unfollowable(_)
      | :jump(:raises | :ends | :crashes) => true
    :recursion(recursion) => recursion.name != call.name
    else => false
  })

  if not matters { return [] }
  is_named = has_jump(entries, :returns)
    or any_within(entries, entry => entry is :recursion(recursion) and recursion.name == call.name)
  if is_named { [:call(Call { ..call, entries })] } else { entries }
}

// For a loop at the end of its function, where the two come to the same.
fn returns_as_breaks(entries: [Entry]) -> List<Entry> {
  entries.map(entry => match entry {
    :jump(:returns) => :jump(:breaks)
    :fork(Fork { doubt, then, otherwise }) =>
      :fork(Fork { doubt, then: returns_as_breaks(then), otherwise: returns_as_breaks(otherwise) })
    else => entry
  })
}

// An unrolled loop is shown as its rounds, unless a jump needs to say what it leaves.
fn trimmed_loop(repeat: Loop, idle: [Jump]) -> List<Entry> {
  rounds = List.filled_by(repeat.rounds.size, at => {
    is_last = repeat.kind is :unrolled and at == repeat.rounds.size - 1
    round = if idle.has(:returns) {
      returns_as_breaks(repeat.rounds[at])
    } else {
      repeat.rounds[at]
    }

    trimmed(round, if is_last { idle + [:breaks, :continues] } else { [:continues] })
  })

  entries = rounds.flat_map(round => round)
  matters = has_jump(entries, :returns) or any_within(entries, entry => {
    entry is :question(_)
      | :retry(_)
      | :starts_over(_)
      | :unfollowable(_)
      | :recursion(_)
      | :jump(:raises | :ends | :crashes)
  })

  if not matters { return [] }
  is_named =
    repeat.kind is not :unrolled or has_jump(entries, :breaks) or has_jump(entries, :continues)
  if is_named { [:repeat(Loop { ..repeat, rounds })] } else { entries }
}

// `idle` has the jumps that would skip nothing if they came at the end of these entries.
fn trimmed(entries: [Entry], idle: [Jump]) -> List<Entry> {
  var kept = List<Entry>()  // in reverse
  for entry in reverse nested(entries) {
    idle_here: [Jump] = if kept.is_empty() { idle } else { [] }
    match entry {
      :jump(jump) => if not idle_here.has(jump) { kept.push(entry) }
      :fork(fork) => {
        then = trimmed(fork.then, idle_here)
        otherwise = trimmed(fork.otherwise, idle_here)
        if then.size + otherwise.size > 0 { kept.push(:fork(Fork { ..fork, then, otherwise })) }
      }
      :call(call) => kept.append(trimmed_call(call, idle_here).reversed())
      :repeat(repeat) => kept.append(trimmed_loop(repeat, idle_here).reversed())
      :starts_over(is_certain) => {
        if is_certain and kept.last() is some(:jump(:continues)) { _ = kept.pop() }
        if kept.last() is not some(
          :starts_over(_) | :retry(_) | :recursion(Recursion { is_retry: true, .. })
        ) {
          kept.push(entry)
        }
      }
      :uses_reply(_) => {}
      :printed(_) => panic("a finished map has none")
      :question(_) | :retry(_) | :recursion(_) | :unfollowable(_) => kept.push(entry)
    }
  }

  kept.reversed()
}

pub fn tidy(entries: [Entry]) -> List<Entry> { trimmed(entries, [:ends]) }
