// Disturbs a command at every point where that could matter.
import sim
import server/scenarios { CommandResult, HostProcess, start_command }

// Runs the command again and again, each time after `prepare`. Each run is paused for `disturb` one
// file operation later than the last. `judge` gets how the run ended and what `disturb` returned,
// which is none for the final run, since that ends before its pause.
pub fn at_each_file_operation<T>(
  command: Str,
  prepare: fn(),
  disturb: concurrent fn(HostProcess) -> T,
  judge: fn(CommandResult, T?),
) {
  var operation = 1
  loop {
    prepare()
    process = start_command(command)
    (ended, disturbed) = sim.pause_at_file_operation(
      operation,
      1m,
      () => process.wait_for_exit(1m),
      _ => disturb(process),
    )

    exit_code = ended else panic("the command didn't end")
    judge(
      CommandResult { exit_code, stdout: process.stdout(), stderr: process.stderr() },
      disturbed,
    )
    if disturbed is none { break }
    operation += 1
  }

  expect operation > 1
}
