// Gives each of the script's questions a name of its own.
import ./headings { Label, Shared }
import ./names
import ./outline { Asking, Entry, Fork, ItemList, Loop, Place, ReplyUse, Step, askings }
import ./values { Source, Turn }

pub type Questions {
  names: Map<Place, Text> = Map(),
  prompts: Map<Text, Text> = Map(),  // by name
  retries: Set<Place> = Set(),       // where the previous question is asked again

  // The loops and calls that can have any number of rounds, and whether those are only retries.
  repeating: Map<List<Step>, Bool> = Map(),
  repeating_turns: Set<List<Turn>> = Set(),  // the same, as a closure's `made_at` has them
  disputed: Set<Place> = Set(),  // where the map has met different prompts
  busy_loops: Set<Int> = Set(),  // the sites of those with more than one question in a round
  unfollowable: Set<Source> = Set(),
  reply_uses: Set<ReplyUse> = Set(),
  item_lists: Map<List<Step>, ItemList> = Map(),  // for the loops that have columns for each item
}
  // No two questions have the same name, so one's answer can't be given to the other.
  claim every place, name in @names {
    @prompts.has(name)
      and every other_place, other in @names { other != name or other_place == place }
  }

// A prompt with no words leaves it to the line before it to say what's being asked.
fn prompt_of(asking: Asking) -> Text {
  if names.from_wording(asking.wording).is_empty() and asking.heading is some(line) { return line }
  asking.wording
}

fn Questions.name(edit self, place: Place, asking: Asking) {
  prompt = prompt_of(asking)
  if @names.get(place) is some(known) {
    if @prompts[known] != prompt { @disputed.add(place) }
    return
  }

  words = names.from_wording(prompt)
  preferred: Text = if words.is_empty() { "line_{asking.line}" } else { words }
  var name = preferred, number = 1
  while @prompts.has(name) {
    number += 1
    name = "{preferred}_{number}"
  }

  @prompts[name] = prompt
  @names[place] = name
}

// The steps to a loop or a call, as `repeating` would have them.
fn Questions.any_round(self, steps: [Step]) -> List<Step> {
  last = steps.size - 1
  @locate(Place { steps: copy steps[..last], site: 0 }).0.steps + [@any_round_of(steps[last])]
}

fn Questions.any_round_of(self, step: Step) -> Step {
  Step { ..step, round: 0, made_at: @any_time(step.made_at) }
}

// Where a closure was made, whatever round its loops were in, if they can have any number.
pub fn Questions.any_time(self, made_at: [Turn]) -> List<Turn> {
  var fixed = List<Turn>()
  for turn in made_at {
    fixed.push(Turn { ..turn, round: 0 })
    if not @repeating_turns.has(fixed) { fixed[fixed.size - 1] = turn }
  }

  fixed
}

// Whether the last of these steps is a loop that gathers any number of replies.
pub fn Questions.gathers(self, steps: [Step]) -> Bool { @repeating.get(@any_round(steps)) == false }

// Notes that the last of these steps can have any number of rounds.
fn Questions.add_repeating(edit self, steps: [Step], is_retry: Bool) {
  fixed = @any_round(steps)
  @repeating_turns.add(outline.turns(fixed))
  edit only_retries = @repeating.get_or_insert(fixed, true)
  only_retries = only_retries and is_retry
}

// The times that one item comes are rounds of their own, inside that item's.
fn Questions.add_item_list(edit self, steps: [Step], list: ItemList) {
  @item_lists[@any_round(steps)] = list
  if not list.may_repeat { return }

  last = steps.size - 1
  var inner = steps + [steps[last]]
  for number in 1..=list.labels.size {
    inner[last].round = number
    @add_repeating(inner, false)
  }
}

// The items of the loop that's the last of these steps, if each has columns of its own.
pub fn Questions.item_list(self, steps: [Step]) -> read ItemList? {
  @item_lists.get(@any_round(steps))
}

fn Questions.add_loop(edit self, repeat: Loop) {
  match repeat.kind {
    :unrolled => {}
    :tries(_) | :retries => @add_repeating(repeat.steps, true)
    :repeats(_) => @add_repeating(repeat.steps, false)
    :by_item(list, _) => @add_item_list(repeat.steps, list)
  }

  if repeat.rounds.any(round => askings(round).size > 1) {
    @busy_loops.add(repeat.steps[repeat.steps.size - 1].site)
  }
}

pub fn Questions.is_busy_loop(self, site: Int) -> Bool { @busy_loops.has(site) }

// An `if` that opens a side of one on a reply is the same as an `and`.
fn Questions.add_fork(edit self, fork: Fork) {
  if not fork.doubt.depends_on_reply { return }

  @reply_uses.add(:decides(fork.doubt.source))
  for side in [fork.then[..], fork.otherwise[..]] {
    at = side.find_where(entry => entry is :fork(_) or not askings([entry]).is_empty())
      else continue
    if side[at] is :fork(inner) { @reply_uses.add(:decides(inner.doubt.source)) }
  }
}

pub fn Questions.uses_reply(self, use: ReplyUse) -> Bool { @reply_uses.has(use) }

fn Questions.add(edit self, entries: [Entry]) {
  for entry in entries {
    match entry {
      :question(asking) => @name(@locate(asking.place).0, asking)
      :retry(asking) => @retries.add(@locate(asking.place).0)
      :recursion(recursion) => @add_repeating(recursion.steps, recursion.is_retry)
      :unfollowable(source) => @unfollowable.add(source)
      :repeat(repeat) => @add_loop(repeat)
      :fork(fork) => @add_fork(fork)
      :uses_reply(use) => @reply_uses.add(use)
      else => {}
    }

    @add(entry.children())
  }
}

pub fn Questions.new(entries: [Entry]) -> Questions {
  var questions = Questions {}
  questions.add(entries)
  questions
}

// Splits a place into what's the same each time that its question is asked, and the rounds.
fn Questions.locate(self, place: Place) -> (Place, List<Int>) {
  var steps = List<Step>(), rounds = List<Int>()
  for step in place.steps {
    steps.push(@any_round_of(step))
    if @repeating.has(steps) {
      rounds.push(step.round)
    } else if step.function is none {
      steps[steps.size - 1] = step
    }
  }

  (Place { steps, site: place.site }, rounds)
}

// The columns that may answer the question at this place: its own, and a shared one. They only have
// the numbers that the tree shows, so every try at a question has the same ones.
pub fn Questions.columns(self, place: Place) -> (Text, Shared)? {
  (fixed, rounds) = @locate(place)
  name = try @names.get(fixed)
  shown = rounds.first_items(@numbers(fixed))
  (names.column(name, shown), Shared(@prompts[name], shown))
}

// Whether the tree may show this prompt at its place.
pub fn Questions.has_prompt(self, asking: Asking) -> Bool {
  prompt = @prompts[@names.get(@locate(asking.place).0) else return false]
  fits(prompt, prompt_of(asking))
}

// Whether a wording, with … for each part that varies, may stand for this prompt.
fn fits(wording: Str, prompt: Str) -> Bool {
  parts = wording.split_text("…").list()
  if parts.size == 1 { return wording == prompt }

  var rest = prompt.strip_prefix(parts[0]) else return false
  for part in parts[1..parts.size - 1] {
    if not part.is_empty() { rest = rest.cut_text(part).1 else return false }
  }

  rest.ends_with(parts[parts.size - 1])
}

expect fits("Is the … of … ok?", "Is the lid of LT1 ok?") and fits("……", "")
expect not fits("Is the lid of … ok?", "Is the fan of LT1 ok?") and not fits("a…a", "a")

// Whether the column for this place is for another question, which the map couldn't tell from it.
pub fn Questions.is_mistaken(self, asking: Asking) -> Bool {
  @disputed.has(@locate(asking.place).0) and not @has_prompt(asking)
}

pub fn Questions.is_unfollowable(self, source: Source) -> Bool { @unfollowable.has(source) }

// Whether the tree shows this place as asking again.
pub fn Questions.is_retry(self, place: Place) -> Bool { @retries.has(@locate(place).0) }

// Whether this place is past the first round of a loop that the tree shows as only asking again.
pub fn Questions.is_later_try(self, place: Place) -> Bool {
  (fixed, rounds) = @locate(place)
  rounds[@numbers(fixed)..].any(round => round != 1)
}

// How many numbers a question's columns may have.
fn Questions.numbers(self, fixed: Place) -> Size {
  prefixes = List.filled_by(fixed.steps.size, at => copy fixed.steps[..at + 1])
  only_retries = prefixes.filter_map(steps => @repeating.get(steps))
  (only_retries.find_last_where(only => not only) else -1) + 1
}

// The question's name, with #N for each number that its columns may have.
pub fn Questions.pattern(self, place: Place) -> Text? {
  fixed = @locate(place).0
  "{try @names.get(fixed)}{"#N".repeat(@numbers(fixed))}"
}

pub fn Questions.labels(self) -> List<Label> {
  @names.map((place, name) => Label { name, prompt: @prompts[name], numbers: @numbers(place) })
}
