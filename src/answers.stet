// Remembers what the command said about each example, so that a shrink doesn't ask it twice.
//
// There may be too many long examples to keep. So each is kept as the tape that made it, and is
// made again to be compared with one that has the same fingerprint.
import xxh
import ./command_check
import ./generation { generate }
import ./patches { Baseline, StoredTape }
import ./property { Generated, Property, Run }
import ./replaying { replay_gives, tape_fits }
import ./shell { CommandLine, NotRun, Reply, StoredReply }
import ./tapes { Choice }

data Answer { tape: StoredTape, reply: StoredReply }

pub type Answers { by_fingerprint: Map<u64, List<Answer>>, baseline: Baseline }

// Each answer is kept with a tape that makes the example that it was given for.
pub spec fn Answers.are_for(self, property: Property) -> Bool {
  opaque
  every _, bucket in @by_fingerprint {
    every answer in bucket {
      property.leads_to(answer.tape.choices(), answer.reply.example)
    }
  }
}

// What's remembered for this example.
pub spec fn Answers.known(self, example: [Int]) -> StoredReply? {
  opaque
  bucket = try @by_fingerprint.get(fingerprint(example))
  bucket[try bucket.find_where(answer => answer.reply.example == example)].reply
}

pub spec fn Answers.adds(self, earlier: Answers, reply: Reply) -> Bool {
  every example: List<Int> {
    @known(example)
      == if example == reply.example { some(StoredReply(reply)) } else { earlier.known(example) }
  }
}

// It starts with the answer that the first failure got.
pub fn Answers.new(property: Property, failure: Run) -> Answers {
  proved require property.makes(failure)
  claim result.are_for(property)
  claim every example: List<Int> {
    result.known(example)
      == if example == failure.example and failure.reply is some(reply) {
        some(StoredReply(reply))
      } else {
        none
      }
  }

  proof tape_fits(property, failure)
  reply = failure.reply else return Answers { by_fingerprint: Map(), baseline: Baseline([]) }
  var answers = Answers { by_fingerprint: Map(), baseline: Baseline(failure.tape) }
  answers.add(failure.tape, reply)
  answers
}

// This is `command_check.ask` for what `edited` generated, except that the command isn't run
// if it has already answered.
pub fn Answers.ask(
  edit self,
  property: Property,
  edited: [Choice],
  take generated: Generated,
) -> Run fails NotRun {
  proved require @are_for(property)
    and property.check is :command(_)
    and property.generates(generated)
    and property.leads_to(edited, generated.example)
  claim never panics
  claim @are_for(property)
  claim if succeeds { property.makes(result) and result.is_of(old generated) }
  claim if old generated.early_outcome is some(outcome) {
    succeeds and result.outcome == outcome and result.reply is none
  }

  // The command is run just if the example gets as far as the check, and has no answer yet.
  spec earlier = (old self).known(old generated.example)
  spec is_new = old generated.early_outcome is none and earlier is none
  claim CommandLine.run.calls.size == if is_new { 1 } else { 0 }
  claim if succeeds and is_new {
    any CommandLine.run returned reply { result.reply == reply }
  }

  claim if old generated.early_outcome is none and earlier is some(stored) {
    succeeds and result.reply is some(reply) and StoredReply(reply) == stored
  }

  // A new answer is remembered, and nothing else is added, changed or forgotten.
  claim if succeeds and is_new {
    result.reply is some(reply) and @adds(old self, reply)
  } else {
    identical(self, old self)
  }

  if generated.early_outcome is none and @recall(property, generated.example) is some(reply) {
    return command_check.with_reply(generated, reply)
  }

  run = command_check.ask(property, generated)
  if run.reply is some(reply) { @add(edited, reply) }
  run
}

// Later edits start from the tape that a kept edit made. The generator may have filled that edit up
// with zeros, so it takes less memory to get there in two steps.
pub fn Answers.follow_edit(edit self, edited: [Choice], made: [Choice]) {
  claim every property: Property { @are_for(property) == (old self).are_for(property) }
  claim every example: List<Int> { @known(example) == (old self).known(example) }

  @baseline.move_to(edited)
  @baseline.move_to(made)
}

fn Answers.recall(self, property: Property, example: [Int]) -> Reply? {
  proved require @are_for(property)
  claim if result is some(reply) {
    reply.example == example and @known(example) == StoredReply(reply)
  } else {
    @known(example) is none
  }

  for answer in try @by_fingerprint.get(fingerprint(example)) {
    tape = answer.tape.unpack()
    proof replay_gives(property, tape, answer.reply.example)
    if generate(property, tape).example == example { return answer.reply.restore(example) }
  }

  none
}

fn Answers.add(edit self, tape: [Choice], reply: Reply) {
  proved require @known(reply.example) is none
  claim @adds(old self, reply)
  claim every property: Property {
    if (old self).are_for(property) and property.leads_to(tape, reply.example) {
      @are_for(property)
    }
  }

  answer = Answer { tape: @baseline.store(tape), reply: StoredReply(reply) }
  @by_fingerprint.get_or_insert(fingerprint(reply.example), []).push(answer)
}

// Different examples may have the same one, which costs a replay whenever either is looked up.
fn fingerprint(example: [Int]) -> u64 {
  var bytes = List<u8>()
  bytes.reserve(8 * example.size)
  for item in example { bytes.put_le64(u64.wrap(item)) }
  xxh.xxh64(bytes)
}
