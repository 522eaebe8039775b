// Runs the real main on a simulated machine. The tests that do so are in commands/, with a file for
// each subject.
import server/scenarios { CommandResult }

// Runs a test's commands on a machine that has just these files.
pub fn with_files(files: [(Str, [u8])], scene: fn()) {
  scenarios.run(main, autostart: false, files: files, scene)
}

pub fn packed(text: Str) -> List<u8> { plan_file.encode(plan_text.parse(text)) }

pub fn failed(exit_code: u8, messages: [Str]) -> CommandResult {
  CommandResult { exit_code, stderr: messages.map(message => "stow: {message}\n").join("") }
}

pub const no_out_notice = "stow: no departure plan was written, since there's no --out\n"
