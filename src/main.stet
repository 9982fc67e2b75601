// forget [--seed N] [SCRIPT]
//
// Plays a script on simulated devices a line at a time, and stops at the first mistake.
import cli
import io
import printf
import system
import ./runner { Runner }
import ./script { Mistake }

// Plays a script in which recruiters' devices share records, and forget a candidate.
data Options {
  script: cli.File?,  // the script, which is otherwise read from standard input
  seed: u64 = 1,      // chooses the faults and the opaque ids
}

Options is cli.Cli { script as "SCRIPT", seed as "--seed N" }

// There's no runner until the script's first step has registered the devices.
fn play_line(edit runner: Runner?, line: [u8], seed: u64) -> List<Text> {
  text = line.utf8() else fail Mistake { message: "the line isn't UTF-8" }
  step = script.parse_line(text) else return []
  if edit runner is some(started) { return started.perform(step) }
  runner = Runner(step, seed)
  []
}

fn main() -> u8 {
  options = cli.read<Options>("forget") catch e { return cli.report(e) }
  var runner: Runner? = none, line_number = 0
  io.reader_or_stdin(options.script?.path()).each_line(line => {
    line_number += 1
    for output in play_line(edit runner, line, options.seed) {
      Console.print(printf.replace_control_chars(output))
    }
  }) catch e {
    return match e {
      Mistake(mistake) => {
        io.report(1, "forget: line {line_number}: {system.unquoted_line(mistake.message)}")
      }
      io.Error(reason) => io.report(2, "forget: {reason}")
    }
  }

  0
}
