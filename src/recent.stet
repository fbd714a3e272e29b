// What the script has done since its latest question. That tells whether the next question is the
// same one again because the reply was bad.

// A question, whatever round of its loops it's in.
pub data Sighting { sites: List<Int>, wording: Text }
pub data Holder { scope: Int, name: Text }
pub data Printed { line: Int, text: Text }

pub data Recent {
  question: Sighting? = none,
  first_newer_id: Int = 0,  // Scopes, objects and loops from this id on came after the question.
  holder: Holder? = none,   // the variable that got the reply
  has_kept: Bool = false,
  printed: Set<Printed> = Set(),
  lead_in: Set<Printed> = Set(),  // what was printed on the way to the question, such as a title
  has_complained: Bool = false,   // whether it has printed anything else

  // In a loop that gathers several replies, a good one may have no effect, as when it isn't a new
  // maximum. So there a reply only counts as bad if the script complains.
  needs_complaint: Bool = false,
  heading: Text? = none,  // the latest line that was printed and looks like a question
}

// A change to something that's newer than the question is only working, as in a checksum.
pub fn Recent.note_change(edit self, id: Int) {
  if id < @first_newer_id { @has_kept = true }
}

// A flag has changed. That's nothing to a question in the inner loop, if there is one.
pub fn Recent.note_flag(edit self, inner_loop: Int?) {
  if inner_loop is some(site) and @question is some(latest) and latest.sites.has(site) { return }
  @has_kept = true
}

pub fn Recent.note_print(edit self, printed: Printed) {
  if not @lead_in.has(printed) { @has_complained = true }
  @printed.add(printed)
  line = printed.text.trim()
  if line.ends_with("?") or line.ends_with(":") { @heading = line }
}

// `replacing` is the variable that the next reply will go in, if a loop has tested what's in it.
pub fn Recent.is_retry(self, next: Sighting, replacing: Holder?) -> Bool {
  is_same = @question == next or replacing is not none and replacing == @holder
  is_same and not @has_kept and (@has_complained or not @needs_complaint)
}

// A line can only name the next question if every way there prints it. This isn't a part of `join`,
// since a loop's question keeps the name that it had in the first round.
pub fn Recent.agree_on_heading(edit self, other: Recent) {
  if @heading != other.heading { @heading = none }
}

// Whether joining has changed what a map would take for a retry.
pub fn Recent.differs_from(self, earlier: Recent) -> Bool {
  @question != earlier.question or @holder != earlier.holder or @has_kept != earlier.has_kept
}

// Afterwards, a question is a retry only if it is on both ways.
pub fn Recent.join(edit self, other: Recent) {
  if @question != other.question { @question = none }
  if @holder != other.holder { @holder = none }
  @first_newer_id = max(@first_newer_id, other.first_newer_id)
  @has_kept = @has_kept or other.has_kept
  @printed.add_all(other.printed)
  @lead_in.add_all(other.lead_in)
  @has_complained = @has_complained and other.has_complained
  @needs_complaint = @needs_complaint or other.needs_complaint
}
