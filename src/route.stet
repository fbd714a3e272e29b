// One machine's way through the script: the replies that it gives, and how that ends.
import ./answers { Machine }
import ./headings { Key, Shared }
import ./values { Raised, Source }

// Python takes each line of its input as one reply.
pub type Reply = Text where not it.has('\n') and not it.has('\r')

pub data Question { column: Text, shared: Shared, wording: Text, line: Int }

// `key` is the column that the reply came from.
pub data Answered { question: Question, key: Key, reply: Reply }

// One of the machine's facts, and a line of the script on which it was used.
pub data Used { expression: Text, line: Int }

// Why a plan can't go on, whatever the answers are.
pub type Obstacle =
  | unknowable(line: Int, origin: Source)  // The question on this line depends on `origin`.
  | unfollowable(Source)

// Why a machine's answers won't do.
pub type Refusal =
  | missing(Question)
  | has_line_break(Question)
  | asked_again(line: Int)  // after the latest reply
  | script_fails(line: Int, raised: Raised)
  | never_ends

pub type Ending = complete | stopped(Obstacle) | refused(Refusal)

// A reply is from its question's own column, or from the shared one if there's no answer in that.
spec fn are_own_answers(replies: [Answered], machine: Machine) -> Bool {
  every each in replies {
    machine.answers.get(each.key) == each.reply and match each.key {
      :own(column) => column == each.question.column
      :shared(shared) =>
        shared == each.question.shared and not machine.answers.has(Key.own(each.question.column))
    }
  }
}

spec fn use_each_column_once(replies: [Answered]) -> Bool {
  every at in 0..replies.size {
    every earlier in 0..at {
      replies[earlier].question.column != replies[at].question.column
        and replies[earlier].key != replies[at].key
    }
  }
}

// A plan keeps its machine, so that it can't be saved under another's name.
pub type Plan {
  pub readonly machine: Machine,
  pub readonly replies: List<Answered>,
  pub readonly ending: Ending,
  pub readonly facts: List<Used>,
}
  claim are_own_answers(@replies, @machine) and use_each_column_once(@replies)

pub type Route {
  pub readonly machine: read Machine,
  pub readonly replies: List<Answered> = [],
  facts: List<Used> = [],
}
  claim are_own_answers(@replies, @machine) and use_each_column_once(@replies)

pub fn Route.new(machine: Machine) -> Route { Route { machine } }

pub fn Route.has_answered(self, column: Str) -> Bool {
  @replies.any(each => each.question.column == column)
}

pub fn Route.answer(edit self, question: Question) -> Reply {
  require not @has_answered(question.column)

  spec has_own = (old @machine).answers.has(Key.own(question.column))
  spec source = if has_own { Key.own(question.column) } else { Key.shared(question.shared) }
  claim succeeds
    == (@machine.answers.get(source) is some(cell)
      and not cell.has('\n')
      and not cell.has('\r')
      and (has_own or (old @replies).all(each => each.key != source)))
  claim if succeeds {
    @replies == old @replies + [Answered { question, key: source, reply: result }]
  }

  claim if fails { @replies == old @replies }

  own = Key.own(question.column)
  key = if @machine.answers.has(own) { own } else { Key.shared(question.shared) }

  // If the route asks a prompt twice, one shared cell can't be the answer to both.
  if @replies.any(each => each.key == key) { fail Refusal.missing(question) }

  answer = @machine.answers.get(key) else fail Refusal.missing(question)
  reply = Reply.of(answer) else fail Refusal.has_line_break(question)
  @replies.push(Answered { question, key, reply })
  reply
}

pub fn Route.note_fact(edit self, expression: Str, line: Int) {
  require @machine.facts.has(expression)

  @facts.push_unique(Used { expression, line })
}

// Only the first `count` replies are certain.
pub fn Route.stop(self, obstacle: Obstacle, count: Size) -> Plan {
  require count <= @replies.size

  claim result.replies == @replies[..count] and result.ending is :stopped(_)

  Plan {
    machine: @machine,
    replies: copy @replies[..count],
    ending: :stopped(obstacle),
    facts: @facts,
  }
}

pub fn Route.end(self, ending: Ending) -> Plan {
  claim result.replies == @replies and result.ending == ending

  Plan { machine: @machine, replies: @replies, ending, facts: @facts }
}
