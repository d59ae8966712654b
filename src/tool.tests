// Helpers for tests that run the real main on a simulated machine.
import server/scenarios { CommandResult }
import ./helpers { pair_gen, samples }
import ./main as whittle

// The machine has the samples, pair.gen and these files, each of which is a name and its text.
pub fn with_tool(
  more_files: [(Text, Text)],
  other_programs: concurrent fn(Str) -> u8 = no_other_programs,
  scene: fn(),
) {
  var files: List<(Str, [u8])> = [("pair.gen", pair_gen)]
  for (name, bytes) in samples { files.push((name, bytes)) }
  for (name, text) in more_files { files.push((name, text)) }
  scenarios.run(whittle.main, autostart: false, files: files, other_programs: other_programs, scene)
}

pub fn no_other_programs(_name: Str) -> u8 { panic("this test starts no other program") }

pub fn printed(exit_code: u8, lines: [Str]) -> CommandResult {
  CommandResult { exit_code, stdout: lines.join("\n") + "\n" }
}

pub fn refused(message: Str) -> CommandResult {
  CommandResult { exit_code: 2, stderr: "whittle: {message}\n" }
}
