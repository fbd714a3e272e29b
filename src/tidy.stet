// Cuts an outline down to its questions and what decides whether they're asked.
import ./outline { Entry, Fork }

fn always_jumps(entries: [Entry]) -> Bool {
  match entries.last() {
    some(:ends(_)) => true
    some(:fork(fork)) => always_jumps(fork.then) and always_jumps(fork.otherwise)
    else => false
  }
}

// If one side of a fork always jumps away, what follows the fork belongs under its other side.
fn nested(entries: [Entry]) -> List<Entry> {
  for at, entry in entries {
    :fork(fork) = entry else continue
    rest = entries[at + 1..]
    if always_jumps(fork.then) {
      return entries[..at] + [:fork(Fork { ..fork, otherwise: fork.otherwise + rest })]
    }

    if always_jumps(fork.otherwise) {
      return entries[..at] + [:fork(Fork { ..fork, then: fork.then + rest })]
    }
  }

  copy entries
}

// `is_last` says that the script has nothing left to ask after these entries.
fn trimmed(entries: [Entry], is_last: Bool) -> List<Entry> {
  var kept = List<Entry>()  // in reverse
  for entry in reverse nested(entries) {
    nothing_follows = is_last and kept.is_empty()
    match entry {
      :ends(is_clean) => if not (is_clean and nothing_follows) { kept.push(entry) }
      :fork(fork) => {
        then = trimmed(fork.then, nothing_follows)
        otherwise = trimmed(fork.otherwise, nothing_follows)
        if then.size + otherwise.size > 0 { kept.push(:fork(Fork { ..fork, then, otherwise })) }
      }
      :question(_) | :unfollowable(_) => kept.push(entry)
    }
  }

  kept.reversed()
}

pub fn tidy(entries: [Entry]) -> List<Entry> { trimmed(entries, is_last: true) }
