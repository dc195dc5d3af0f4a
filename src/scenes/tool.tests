// Runs the whole program on a simulated machine.
import random
import server/scenarios { CommandResult, run_command, write_file }
import ../main
import ./inputs { random_line, random_record }

pub fn with_tool(scene: fn()) { scenarios.run(main.main, autostart: false, scene) }

pub fn refusal(exit_code: u8, message: Str) -> CommandResult {
  CommandResult { exit_code, stderr: "latency: {message}\n" }
}

// Both runs get the same random records, which may be cut short, the same random targets, and the
// same one of `other_options`.
pub fn run_without_and_with(
  flag: Str,
  other_options: [Str],
  seed: u64,
) -> (CommandResult, CommandResult) {
  var rng = random.new(seed)
  var input = List.filled_by(rng.below(13), _ => random_record(edit rng)).join([])
  if rng.below(4) == 0 { input.truncate(rng.below(input.size + 1)) }
  lines = List.filled_by(rng.below(8), _ => random_line(edit rng))
  write_file("goals", lines.map(line => line.text()).join(""))
  options = other_options[rng.below(other_options.size)]
  (run_command(options, input), run_command("{flag} {options}", input))
}
