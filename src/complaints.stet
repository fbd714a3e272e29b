// Finds the printed lines after which a round with several questions starts over, for the tree.
import ./outline { Call, Entry, Fork, Loop, Place }
import ./recent { Recent }

// What a map has seen come after each line that might be a complaint.
pub data Verdicts {
  confirmed: Map<Place, List<Int>> = Map(),  // with the sites of the question that's asked again
  doubted: Set<Place> = Set(),  // those that some way goes on from
  openings: Set<List<Int>> = Set(),  // the questions that a round with several starts over at
}

// Settles the lines since the latest question, given the sites of what's now asked again. Those are
// empty if nothing is.
pub fn Verdicts.note(edit self, edit recent: Recent, again: List<Int>, may_vary: Bool = false) {
  for place, about in replace(edit recent.complaints, Map()) {
    if about.get(again) is some(complaint) {
      if complaint.is_news { @confirmed[place] = again }
      if complaint.follows_several { @openings.add(again) }
      if complaint.is_certain and not may_vary { continue }
    }

    @doubted.add(place)
  }
}

// Puts what has been found in the place of each printed line.
pub fn Verdicts.apply(self, entries: [Entry]) -> List<Entry> {
  entries.filter_map(entry => match entry {
    :printed(place) => {
      if not @openings.has(try @confirmed.get(place)) { return none }
      :starts_over(not @doubted.has(place))
    }
    :fork(fork) =>
      :fork(Fork { ..fork, then: @apply(fork.then), otherwise: @apply(fork.otherwise) })
    :call(call) => :call(Call { ..call, entries: @apply(call.entries) })
    :repeat(repeat) => :repeat(Loop { ..repeat, rounds: repeat.rounds.map(round => @apply(round)) })
    else => entry
  })
}
