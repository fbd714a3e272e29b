// Finds the questions that a heading of the table names. A heading may be a column's name, or the
// prompt as the script shows it. Two prompts can have the same words, so that takes the script.
import unicode
import ./names

// What a question goes by.
pub data Label {
  name: Text,
  prompt: Text,   // the text that the name came from
  numbers: Size,  // how many #N the tree shows after the name
}

// All the questions that have this prompt, in the same rounds of their loops.
pub data Shared {
  prompt: Text,
  rounds: Text,  // as at the end of a column's name, such as #2
}

pub fn Shared.new(prompt: Str, rounds: [Int]) -> Shared {
  Shared { prompt, rounds: names.column("", rounds) }
}

// What a column of the table answers.
pub type Key = own(column: Text) | shared(Shared)

// A question, and the rounds of its loops.
type Named { label: Label, rounds: List<Int> }

// Where a heading's own words may end. The number in "Drive #2" may be a round or a part of the
// prompt, so both are tried.
fn wordings(heading: Str) -> List<Str> {
  claim result.size > 0 and result[0] == heading

  var wording = heading, found: List<Str> = [heading]
  while wording.cut_last('#') is (before, some(digits)) and digits.to_int() is not none {
    wording = before
    found.push(wording)
  }

  found
}

fn rounds_after(wording: Str, heading: Str) -> List<Int> {
  heading[wording.size..].split('#').filter_map(digits => digits.to_int())
}

// A heading may leave out a prompt's hints, but "Size (inches)" doesn't answer "Size (GB)".
fn resembles(wording: Str, label: Label) -> Bool {
  if unicode.lower(wording.trim()) == label.name { return true }

  words = names.from_wording(wording)
  if words.is_empty() or words != names.from_wording(label.prompt) { return false }

  is_plain = not ["(", "[", "…"].any(mark => label.prompt.contains(mark))
  is_plain or names.words(label.prompt).has_all(names.words(wording))
}

type Likeness = name | prompt | resemblance

fn is_like(wording: Str, label: Label, likeness: Likeness) -> Bool {
  match likeness {
    :name => wording == label.name
    :prompt => not wording.is_blank() and wording.trim() == label.prompt.trim()
    :resemblance => resembles(wording, label)
  }
}

fn alike(heading: Str, labels: [Label], likeness: Likeness) -> List<Named> {
  claim every label in labels {
    if is_like(heading, label, likeness) { result.has(Named { label, rounds: [] }) }
  }

  claim if not result.is_empty() {
    any wording in wordings(heading) {
      any label in labels { is_like(wording, label, likeness) }
    }
  }

  candidates = wordings(heading)
  var found = List<Named>()
  for at, label in labels {
    invariant every done in labels[..at] {
      if is_like(heading, done, likeness) { found.has(Named { label: done, rounds: [] }) }
    }

    if is_like(heading, label, likeness) { found.push(Named { label, rounds: [] }) }
    for wording in candidates[1..] {
      if is_like(wording, label, likeness) {
        found.push(Named { label, rounds: rounds_after(wording, heading) })
      }
    }
  }

  found
}

// All that a heading could mean. A name comes first, or some questions would have no heading.
fn meanings(heading: Str, labels: [Label]) -> List<Named> {
  by_name = alike(heading, labels, :name)
  if not by_name.is_empty() { return by_name }
  by_prompt = alike(heading, labels, :prompt)
  if not by_prompt.is_empty() { return by_prompt }

  // Comparing words is slow, and a question's name starts with its prompt's.
  stems = wordings(heading).map(wording => names.from_wording(wording))
  alike(
    heading,
    labels.filter(label => stems.any(stem => label.name.starts_with(stem))),
    :resemblance,
  )
}

// It's none for a round that the question can't have.
fn Named.column(self) -> Text? {
  claim if @rounds.is_empty() { result == @label.name }

  for at, round in @rounds {
    if round < 1 or round > 1 and at >= @label.numbers { return none }
  }

  names.column(@label.name, @rounds)
}

pub fn is_prompt(heading: Str, labels: [Label]) -> Bool {
  not alike(heading, labels, :prompt).is_empty()
}

pub data Ambiguous { columns: List<Text> }

// What a heading's column answers, if anything.
pub fn key(heading: Str, labels: [Label]) -> Key? {
  // A heading that's a question's name goes to that question, or is refused.
  claim every label in labels {
    if succeeds and heading == label.name { result == Key.own(label.name) }
  }

  // So does one that's its prompt, unless it's a name too. It never goes to another prompt.
  claim every label in labels {
    if succeeds
        and not heading.is_blank()
        and heading.trim() == label.prompt.trim()
        and wordings(heading).all(wording => labels.all(other => other.name != wording)) {
      result == Key.own(label.name) or result == Key.shared(Shared(label.prompt, []))
    }
  }

  // A column is only shared if its heading could mean several questions, which all have its prompt.
  claim if succeeds and result is some(:shared(shared)) {
    meanings(heading, labels).size > 1
      and meanings(heading, labels).all(each => each.label.prompt == shared.prompt)
  }

  found = meanings(heading, labels)
  first = try found.first()
  if found.size == 1 { return :own(try first.column()) }

  can_share = found.all(
    each => each.label.prompt == first.label.prompt
      and each.rounds == first.rounds
      and each.label.name != heading
  )
  if not can_share {
    fail Ambiguous { columns: found.map(each => names.column(each.label.name, each.rounds)) }
  }

  if found.all(each => each.column() is none) { return none }
  :shared(Shared(first.label.prompt, first.rounds))
}
