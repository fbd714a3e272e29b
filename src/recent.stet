// What the script has done since its recent questions. That tells whether the next question is one
// of them again because a reply was bad.
import ./outline { Place }

// A question, whatever round of its loops it's in.
pub data Sighting { sites: List<Int>, wording: Text }
pub data Holder { scope: Int, name: Text }
pub data Printed { line: Int, text: Text, gist: List<Text> }

// A question since which the script has kept nothing, though it may have asked others.
pub data Earlier {
  wording: Text,
  first_newer_id: Int,
  lead_in: Frozen<Set<Printed>>,
  is_certain: Bool = true,  // false if it has kept something on some of the ways here
  is_latest: Bool = true,
  filled: List<Int> = [],  // the objects of its round's own making that have changed since

  // Whether, since the latest question, it has printed anything but the next round's title, and
  // whether any of that wasn't in the lead-in.
  has_spoken: Bool = false,
  has_complained: Bool = false,
}

// A line that was printed would be a complaint, if a certain earlier question came next.
pub data Complaint {
  is_certain: Bool,
  follows_several: Bool,
  is_news: Bool,  // false if it's in the lead-in, where an earlier pass of the map may have put it
}

pub data Recent {
  question: Sighting? = none,
  first_newer_id: Int = 0,  // Scopes, objects and loops from this id on came after the question.
  holder: Holder? = none,   // the variable that got the reply
  has_kept: Bool = false,
  filled: List<Int> = [],  // as in an Earlier
  printed: Set<Printed> = Set(),
  lead_in: Set<Printed> = Set(),  // what was printed on the way to the question, such as a title
  has_printed: Bool = false,      // on every way here
  has_complained: Bool = false,   // whether it has printed anything but the lead-in

  // In a loop that gathers several replies, a good one may have no effect, as when it isn't a new
  // maximum. So there a reply only counts as bad if the script complains.
  needs_complaint: Bool = false,
  heading: Text? = none,  // the latest line that was printed and looks like a question
  earlier: Map<List<Int>, Earlier> = Map(),  // by their sites

  // The loops for which nothing has been kept since their replies were asked for, as in a Priming.
  // Each site has the first newer id.
  primed: Map<Int, Int> = Map(),

  // For the map, by where each was printed and the sites of the earlier question or primed loop.
  complaints: Map<Place, Map<List<Int>, Complaint>> = Map(),
}

// `next_id` is for the first scope, object or loop to come after the question.
pub fn Recent.note_question(edit self, question: Sighting, next_id: Int) {
  // Those that come later in the script were in a round that's over.
  var earlier = replace(edit @earlier, Map())
  earlier.retain(
    (sites, _) => sites.size > 1 and sites[0] == question.sites[0] and sites < question.sites
  )
  for _, edit each in earlier {
    each.is_latest = false
    each.has_spoken = false
    each.has_complained = false
  }

  earlier[question.sites] = Earlier {
    wording: question.wording,
    first_newer_id: next_id,
    lead_in: Frozen.of(@printed),
  }

  self = Recent { question, first_newer_id: next_id, lead_in: @printed, earlier, primed: @primed }
}

// Asking these questions again wouldn't be a sign of a bad reply.
fn Recent.settle(edit self, is_settled: fn([Int], Int) -> Bool) {
  @earlier.retain((sites, each) => not is_settled(sites, each.first_newer_id))
  @primed.retain((site, first_newer_id) => not is_settled([site], first_newer_id))
  for _, edit about in @complaints {
    about.retain((sites, _) => @earlier.has(sites) or sites is [site] and @primed.has(site))
  }
}

// A `for` has gone on to its next item.
pub fn Recent.note_next_item(edit self, loop_id: Int) {
  @settle((_, first_newer_id) => loop_id < first_newer_id)
}

// A change to something that's newer than a question is only working, as in a checksum.
pub fn Recent.note_change(edit self, id: Int) {
  if id < @first_newer_id { @has_kept = true }
  @settle((_, first_newer_id) => id < first_newer_id)
}

// A round that's under way, of a loop or of a function that calls itself.
pub data Round { site: Int, first_id: Int }

// Whether the innermost round that the question at these sites is in has made the object.
fn is_made_in(rounds: [Round], sites: [Int], id: Int) -> Bool {
  rounds.last_where(round => sites.has(round.site)) is some(round) and id >= round.first_id
}

// An object has changed. If the round made it, that only counts once it turns out not to be
// dropped.
pub fn Recent.note_filled(edit self, id: Int, rounds: [Round]) {
  if id < @first_newer_id {
    if is_made_in(rounds, @question?.sites else [], id) {
      @filled.push_unique(id)
    } else {
      @has_kept = true
    }
  }

  for _, edit each in @earlier {
    if id < each.first_newer_id { each.filled.push_unique(id) }
  }

  @settle((sites, first_newer_id) => id < first_newer_id and not is_made_in(rounds, sites, id))
}

// What has been filled in since the question at these sites has been kept after all.
pub fn Recent.note_undropped(edit self, question: [Int]) {
  @settle((sites, _) => sites == question)
}

// It has done something that lasts, such as writing a file.
pub fn Recent.note_work(edit self) {
  @has_kept = true
  @settle((_, _) => true)
}

// A reply is left where later code will find it. That's nothing to a question in the inner loop,
// if there is one.
pub fn Recent.note_held_reply(edit self, inner_loop: Int?) {
  @settle((sites, _) => inner_loop is not some(site) or not sites.has(site))
}

// A flag has changed, which counts even for a round with one question.
pub fn Recent.note_flag(edit self, inner_loop: Int?) {
  @note_held_reply(inner_loop)
  if inner_loop is some(site) and @question is some(latest) and latest.sites.has(site) { return }
  @has_kept = true
}

// Returns the earlier questions that it may be a complaint about.
pub fn Recent.note_print(edit self, printed: Printed, place: [Int]) -> Map<List<Int>, Complaint> {
  if not @lead_in.has(printed) { @has_complained = true }
  @has_printed = true
  @printed.add(printed)
  line = printed.text.trim()
  if line.ends_with("?") or line.ends_with(":") { @heading = line }

  var about = Map<List<Int>, Complaint>()
  for sites, edit each in @earlier {
    is_title = place < sites[..] and each.lead_in.any(other => other.line == printed.line)
    if is_title { continue }
    each.has_spoken = true
    is_news = not each.lead_in.has(printed)
    if is_news { each.has_complained = true }
    about[sites] = Complaint {
      is_certain: each.is_certain,
      follows_several: not each.is_latest,
      is_news,
    }
  }

  for site in place.filter(site => @primed.has(site)) {
    about[[site]] = Complaint {
      is_certain: true,
      follows_several: true,
      is_news: not @lead_in.has(printed),
    }
  }

  about
}

// From here, the script only counts as asking again if it starts over.
pub fn Recent.forget_latest(edit self) {
  @question = none
  @holder = none
}

// `replacing` is the variable that the next reply will go in, if a loop has tested what's in it.
pub fn Recent.is_retry(self, next: Sighting, replacing: Holder?) -> Bool {
  is_same = @question == next or replacing is not none and replacing == @holder
  is_same and not @has_kept and (@has_complained or not @needs_complaint)
}

// Whether the script has printed something since its latest question, and has kept nothing
// since it asked for a loop's replies.
pub fn Recent.has_only_complained(self, loop_site: Int) -> Bool {
  @has_printed and @primed.has(loop_site) and (@has_complained or not @needs_complaint)
}

// Whether asking the question at these sites would be starting over, if its words were the same.
pub fn Recent.would_start_over(self, sites: List<Int>) -> Bool {
  @earlier.get(sites) is some(each)
    and each.is_certain
    and each.has_spoken
    and (each.has_complained or not @needs_complaint)
}

// A line can only name the next question if every way there prints it. This isn't a part of `join`,
// since a loop's question keeps the name that it had in the first round.
pub fn Recent.agree_on_heading(edit self, other: Recent) {
  if @heading != other.heading { @heading = none }
}

pub fn Recent.has_new_complaint(self, before: Recent) -> Bool {
  @complaints.any((place, about) => not about.is_empty() and not before.complaints.has(place))
}

// Whether joining has changed what a map would take for a retry.
pub fn Recent.differs_from(self, before: Recent) -> Bool {
  @question != before.question
    or @holder != before.holder
    or @has_kept != before.has_kept
    or @primed.size != before.primed.size
    or @has_new_complaint(before)
    or before.earlier.any((sites, each) => each.is_certain and not @earlier[sites].is_certain)
}

fn Earlier.join(edit self, other: Earlier) {
  @first_newer_id = max(@first_newer_id, other.first_newer_id)
  if @lead_in != other.lead_in { @lead_in = Frozen.of(other.lead_in.union(@lead_in)) }
  @is_certain = @is_certain and other.is_certain and @wording == other.wording
  @is_latest = @is_latest and other.is_latest
  for id in other.filled { @filled.push_unique(id) }
  @has_spoken = @has_spoken and other.has_spoken
  @has_complained = @has_complained and other.has_complained
}

fn join_complaints(edit mine: Map<List<Int>, Complaint>, theirs: Map<List<Int>, Complaint>) {
  for sites, edit each in mine {
    each.is_certain = each.is_certain and theirs.get(sites)?.is_certain == true
    each.is_news = each.is_news or theirs.get(sites)?.is_news == true
  }

  for sites, each in theirs {
    _ = mine.get_or_insert(sites, Complaint { ..each, is_certain: false })
  }
}

// Afterwards, a question is a retry only if it is on both ways.
pub fn Recent.join(edit self, other: Recent) {
  if @question != other.question { @question = none }
  if @holder != other.holder { @holder = none }
  @first_newer_id = max(@first_newer_id, other.first_newer_id)
  @has_kept = @has_kept or other.has_kept
  for id in other.filled { @filled.push_unique(id) }
  @printed.add_all(other.printed)
  @lead_in.add_all(other.lead_in)
  @has_printed = @has_printed and other.has_printed
  @has_complained = @has_complained and other.has_complained
  @needs_complaint = @needs_complaint or other.needs_complaint
  @primed.retain((site, _) => other.primed.has(site))
  for site, edit id in @primed { id = max(id, other.primed[site]) }
  for sites, edit each in @earlier {
    if other.earlier.get(sites) is some(theirs) {
      each.join(theirs)
    } else {
      each.is_certain = false
    }
  }

  for sites, each in other.earlier {
    _ = @earlier.get_or_insert(sites, Earlier { ..each, is_certain: false })
  }

  for place, theirs in other.complaints {
    join_complaints(edit @complaints.get_or_insert(place, theirs), theirs)
  }
}
