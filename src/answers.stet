// Remembers what the command said about each example, so that a shrink doesn't ask it twice.
//
// There may be too many long examples to keep. So each is kept as the tape that made it, and is
// made again to be compared with one that has the same fingerprint.
import ./patches { Baseline, StoredTape }
import ./property { Property, Run }
import ./shell { NotRun, Reply, StoredReply }
import ./tapes { Choice }

data Answer { tape: StoredTape, reply: StoredReply }

pub type Answers { by_fingerprint: Map<u64, List<Answer>>, baseline: Baseline }

// It starts with the answer that the first failure got.
pub fn Answers.new(failure: Run) -> Answers {
  reply = failure.reply else return Answers { by_fingerprint: Map(), baseline: Baseline([]) }
  var answers = Answers { by_fingerprint: Map(), baseline: Baseline(failure.tape) }
  answers.add(failure.tape, reply)
  answers
}

// This is `property.ask_command` for the run that `edited` made, except that the command isn't run
// if it has already answered.
pub fn Answers.ask(edit self, property: Property, edited: [Choice], take run: Run) -> Run
    fails NotRun {
  proved require property.makes(run)

  if run.outcome is not :awaits_command { return run }
  if @recall(property, run.example) is some(reply) { return run.with_reply(reply) }
  answered = property.ask_command(run)
  reply = answered.reply else panic("the command has been asked")
  @add(edited, reply)
  answered
}

// Later edits start from the tape that a kept edit made. The generator may have filled that edit up
// with zeros, so it takes less memory to get there in two steps.
pub fn Answers.follow_edit(edit self, edited: [Choice], made: [Choice]) {
  @baseline.move_to(edited)
  @baseline.move_to(made)
}

fn Answers.recall(self, property: Property, example: [Int]) -> Reply? {
  for answer in try @by_fingerprint.get(fingerprint(example)) {
    if property.replay(answer.tape.unpack()).example == example {
      return answer.reply.restore(example)
    }
  }

  none
}

fn Answers.add(edit self, tape: [Choice], reply: Reply) {
  answer = Answer { tape: @baseline.store(tape), reply: StoredReply(reply) }
  @by_fingerprint.get_or_insert(fingerprint(reply.example), []).push(answer)
}

// Different examples may have the same one, which only costs time.
fn fingerprint(example: [Int]) -> u64 {
  var hash = u64(1)
  for item in example {
    hash = (hash ^ u64.wrap(item)) *% 0x9e37_79b9_7f4a_7c15
    hash ^= hash >> 32
  }

  hash
}
