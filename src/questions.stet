// Gives each of the script's questions a name of its own.
import ./names
import ./outline { Asking, Entry, Place, Step }

pub type Questions {
  names: Map<Place, Text> = Map(),
  taken: Set<Text> = Set(),
  repeating: Set<List<Step>> = Set(),
}
  // No two questions have the same name, so one's answer can't be given to the other.
  claim every place, name in @names {
    @taken.has(name)
      and every other_place, other in @names { other != name or other_place == place }
  }

fn preferred_name(asking: Asking) -> Text {
  from_prompt = names.from_wording(asking.wording)
  if not from_prompt.is_empty() { return from_prompt }
  from_heading = names.from_wording(asking.heading else "")
  if from_heading.is_empty() { "line_{asking.line}" } else { from_heading }
}

fn Questions.name(edit self, place: Place, preferred: Str) {
  if @names.has(place) { return }

  var name: Text = preferred, number = 1
  while @taken.has(name) {
    number += 1
    name = "{preferred}_{number}"
  }

  @taken.add(name)
  @names[place] = name
}

// Notes that the last of these steps can have any number of rounds.
fn Questions.add_repeating(edit self, steps: [Step]) {
  last = steps.size - 1
  outer = @locate(Place { steps: copy steps[..last], site: 0 }).0.steps
  @repeating.add(outer + [Step { ..steps[last], round: 0 }])
}

fn Questions.add(edit self, entries: [Entry]) {
  for entry in entries {
    if entry is :question(asking) { @name(@locate(asking.place).0, preferred_name(asking)) }
    if entry is :recursion(_, steps) { @add_repeating(steps) }
    if entry is :repeat(repeat) and repeat.kind is not :unrolled { @add_repeating(repeat.steps) }
    @add(entry.children())
  }
}

pub fn Questions.new(entries: [Entry]) -> Questions {
  var questions = Questions {}
  questions.add(entries)
  questions
}

// Splits a place into what's the same each time that its question is asked, and the rounds.
fn Questions.locate(self, place: Place) -> (Place, List<Int>) {
  var steps = List<Step>(), rounds = List<Int>()
  for step in place.steps {
    steps.push(Step { ..step, round: 0 })
    if @repeating.has(steps) {
      rounds.push(step.round)
    } else if step.function is none {
      steps[steps.size - 1] = step
    }
  }

  (Place { steps, site: place.site }, rounds)
}

// The column that answers the question at this place.
pub fn Questions.column(self, place: Place) -> Text? {
  (fixed, rounds) = @locate(place)
  names.column(try @names.get(fixed), rounds)
}

// The question's name, with #N for each number that its columns may have.
pub fn Questions.pattern(self, place: Place) -> Text? {
  (fixed, rounds) = @locate(place)
  "{try @names.get(fixed)}{"#N".repeat(rounds.size)}"
}

pub fn Questions.has_column(self, column: Str) -> Bool { @taken.has(column.cut('#').0) }
