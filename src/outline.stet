// What a walk through the whole script finds, in the script's order.
import ./values { Source }

// Where a question is asked.
pub data Place { site: Int }

pub data Asking {
  place: Place,
  line: Int,
  wording: Text,   // the prompt, with … for each part that varies
  heading: Text?,  // a line that's printed before it and looks like a question
}

// A condition that the source alone doesn't settle. It has no `origin` if the replies do.
pub data Fork { source: Source, origin: Source?, then: List<Entry>, otherwise: List<Entry> }

pub type Entry = question(Asking) | fork(Fork) | ends(is_clean: Bool) | unfollowable(Source)

pub fn Entry.children(self) -> List<Entry> {
  match self {
    :fork(fork) => fork.then + fork.otherwise
    :question(_) | :ends(_) | :unfollowable(_) => []
  }
}
