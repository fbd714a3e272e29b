// One machine's way through the script: the replies that it gives, and how that ends.
import ./answers { Machine }
import ./values { Raised, Source }

// Python takes each line of its input as one reply.
pub type Reply = Text where not it.has('\n') and not it.has('\r')

pub data Question { column: Text, wording: Text, line: Int }
pub data Answered { question: Question, reply: Reply }

// Why a plan can't go on, whatever the answers are.
pub type Obstacle =
  | unknowable(line: Int, origin: Source)  // The question on this line depends on `origin`.
  | unfollowable(Source)

// Why a machine's answers won't do.
pub type Refusal =
  | missing(Question)
  | has_line_break(Question)
  | asked_again(line: Int)  // after the latest reply
  | script_fails(line: Int, raised: Raised)
  | never_ends

pub type Ending = complete | stopped(Obstacle) | refused(Refusal)
pub data Plan { replies: List<Answered>, ending: Ending }

pub type Route { pub readonly machine: read Machine, pub readonly replies: List<Answered> = [] }
  // Each reply is the machine's own answer to that question.
  claim every each in @replies { @machine.answers.get(each.question.column) == each.reply }
  // No answer is given twice.
  claim every at in 0..@replies.size {
    every earlier in 0..at {
      @replies[earlier].question.column != @replies[at].question.column
    }
  }

pub fn Route.new(machine: Machine) -> Route { Route { machine } }

pub fn Route.has_answered(self, column: Str) -> Bool {
  @replies.any(each => each.question.column == column)
}

pub fn Route.answer(edit self, question: Question) -> Reply {
  require not @has_answered(question.column)

  claim succeeds
    == (@machine.answers.get(question.column) is some(cell)
      and not cell.has('\n')
      and not cell.has('\r'))
  claim if succeeds {
    @replies == old @replies + [Answered { question, reply: result }]
  }

  claim if fails { @replies == old @replies }

  answer = @machine.answers.get(question.column) else fail Refusal.missing(question)
  reply = Reply.of(answer) else fail Refusal.has_line_break(question)
  @replies.push(Answered { question, reply })
  reply
}
