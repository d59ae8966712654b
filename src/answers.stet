// Remembers what the command said about each example, so that a shrink doesn't ask it twice.
import ./property { Property, Run }
import ./shell { NotRun, Reply }

pub type Answers { replies: Map<List<Int>, Reply> }

// It starts with the answer that the first failure got.
pub fn Answers.new(failure: Run) -> Answers {
  var replies = Map<List<Int>, Reply>()
  if failure.reply is some(reply) { replies[failure.example] = reply }
  Answers { replies }
}

// This is `property.ask_command`, except that the command isn't run if it has already answered.
pub fn Answers.ask(edit self, property: Property, take run: Run) -> Run fails NotRun {
  proved require property.makes(run)

  if run.outcome is not :awaits_command { return run }
  if @replies.get(run.example) is some(reply) { return run.with_reply(reply) }
  answered = property.ask_command(run)
  if answered.reply is some(reply) { @replies[answered.example] = reply }
  answered
}
