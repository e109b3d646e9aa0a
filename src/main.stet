import cli
import file_changes { Writer }
import io
import sockets
import tasks
import ./checking
import ./dbfs
import ./demo
import ./labels
import ./leveling
import ./meter
import ./outputs { Look, Output }
import ./passages { Timeline }
import ./pcm
import ./reading
import ./recording { Recording }
import ./report
import ./room_tone
import ./saving
import ./wav
import ./writing { Sink }

// Nothing is written but what the claims of `run` allow.
claim never uses files except [files.read, run]

// Evens out the volume of a recorded lecture, and lists where it goes silent or clips.
data Leveler { command: Command }

type Command =
  | level(recording: cli.File, output: cli.File, Leveling)  // write a leveled copy, and list too
  | check(recording: cli.File, Listing)  // list the silences and clipped passages
  | demo(output: cli.File, Demo)  // make up a lecture with fades, pauses and overloads

type Threshold = F64 where -96.0 <= it <= 0.0, "must be from -96 to 0"
type MinSilence = Duration where it >= 0s, "can't be negative"

const default_silence = -45.0

data Listing {
  silence: Threshold?,           // samples up to this many dBFS are silent (-45 by default)
  room: room_tone.Choice?,       // learn what's silent from 2s in which nobody speaks
  clipping: Threshold = -0.01,   // samples from this many dBFS are clipped
  min_silence: MinSilence = 2s,  // the shortest silence to list
  labels: cli.FileOrDash?,       // also save the list as labels for Audacity
}
  where silence is none or room is none, "--room can't be used with --silence",
    room is not none or (silence else default_silence) < clipping,
    "--silence must be below --clipping"

type Target = F64 where -40.0 <= it <= -6.0, "must be from -40 to -6"

data Leveling {
  target: Target = -20.0,  // the RMS to bring speech to, in dBFS
  replace: Bool,           // replace the output if it exists, unless it's the recording
  listing: Listing,
}

const demo_rate = 44_100

// A WAV file has room for a little over 13 hours.
type DemoLength = Duration where 1s <= it <= 13h, "must be from 1s to 13h"

data Demo {
  length: DemoLength = 1m,  // how long it lasts
  seed: Int = 1,            // each seed gives different speech
  replace: Bool,            // replace the output if it exists
}

Leveler is cli.Cli { command as "COMMAND" }
Leveling is cli.Cli { target as "--target DB" }

Listing is cli.Cli {
  silence as "--silence DB",
  room as "--room TIME|auto",
  clipping as "--clipping DB",
  labels as "--labels FILE"
}

fn Listing.settings(self) -> reading.Settings {
  // The highest sample is one short of full scale, and has to count as clipped even at 0 dBFS.
  clipping = min(dbfs.magnitude(@clipping), pcm.full_scale - 1)
  thresholds = meter.Thresholds { silence: dbfs.magnitude(@silence else default_silence), clipping }
  reading.Settings { thresholds, min_silence: @min_silence, room: @room }
}

// Where to save the labels, if anywhere.
fn Listing.labels_path(self) -> Path? {
  claim result == if @labels is some(named) { named.path() } else { none }

  (try @labels).path()
}

// Saves any labels, and then prints the list, or the labels in its place.
fn deliver(timeline: Timeline, listing: Listing, sounds: [Path], recording: io.File) {
  // If there are labels to save, nothing is printed unless they were.
  claim before io.write_stdout(_) { listing.labels_path() is none or labels.save returned _ }

  if listing.labels_path() is some(path) {
    labels.save(path, report.labels(timeline), sounds, recording)
  } else if listing.labels is not none {
    return io.write_stdout(report.labels(timeline))
  }

  io.write_stdout(report.text(timeline))
}

fn check(path: Path, listing: Listing) {
  // Only the labels are written, after all the reading, and never over the recording.
  claim never uses files except [files.read, labels.save]
  claim before labels.save(marks, _, sounds, recording) {
    listing.labels_path() == marks
      and recording.name == path.display()
      and sounds.has(path)
      and io.File.fail_if_changed returned _
  }

  // The labels' file is opened too, but only the recording is measured.
  claim before io.open(opened) { opened == path or listing.labels_path() == opened }
  claim before Recording.new(source) { source.name == path.display() }

  outputs.look_before_work(recording: path, output: none, labels: listing.labels_path())
  file = io.open(path)
  timeline = reading.with_recording(file, listing.settings(), checking.check)
  deliver(timeline, listing, [path], file)
}

fn level(input: Path, output: Path, options: Leveling) {
  // The copy is never saved over the recording.
  claim never uses files except [files.read, leveling.save_copy, labels.save]
  claim before leveling.save_copy(_, saved, _, _) {
    saved.path == output and io.is_same_file(input, output) returned false
  }

  // Without `--replace`, no work is done unless the output was found to hold nothing.
  claim before leveling.save_copy(_, saved, _, _) {
    saved.may_replace == options.replace
      and any Look.refuse_if_taken(_, looked) returned _ {
        looked.path == output and looked.may_replace == options.replace
      }
  }

  // The labels are saved after the copy, and never over that or the recording.
  claim before labels.save(marks, _, sounds, recording) {
    options.listing.labels_path() == marks
      and recording.name == input.display()
      and sounds.has(input)
      and sounds.has(output)
      and leveling.save_copy returned _
  }

  // The labels' file is opened too, but only the recording is leveled.
  claim before io.open(path) { path == input or options.listing.labels_path() == path }
  claim before leveling.save_copy(source, _, _, _) { source.name == input.display() }

  destination = Output { path: output, may_replace: options.replace }
  outputs.look_before_work(input, destination, options.listing.labels_path())
  file = io.open(input)
  target = dbfs.magnitude(options.target)
  timeline = leveling.save_copy(file, destination, options.listing.settings(), target)
  deliver(timeline, options.listing, [input, output], file)
}

fn write_demo(path: Path, options: Demo) {
  claim never uses files except [files.read, file_changes.save_by_writer, Sink.add, Writer.sync]
  claim before file_changes.save_by_writer(saved, _, _) {
    saved == path and Look.refuse_if_taken returned _
  }

  claim before Look.refuse_if_taken(_, looked) {
    looked.path == path and looked.may_replace == options.replace
  }

  output = Output { path, may_replace: options.replace }
  outputs.look_before_work(recording: none, output, labels: none)
  frames = options.length.ms() * demo_rate / 1000
  saving.save(output, recording: none, (edit sink) => {
    demo.generate(demo_rate, frames, options.seed, bytes => {
      // Nothing else here would notice Ctrl-C.
      if not tasks.yield_now() { fail io.error(path, :canceled) }
      sink.add(bytes)
    })
  })
}

fn run(command: Command) {
  // Each command writes only the outputs that it was given.
  claim never uses files except [files.read, level, check, write_demo]
  claim before level(from, to, used) {
    command is :level(input, output, options)
      and from == input.path()
      and to == output.path()
      and identical(used, options)
  }

  claim before check(path, used) {
    command is :check(input, listing) and path == input.path() and identical(used, listing)
  }

  claim before write_demo(path, used) {
    command is :demo(output, options) and path == output.path() and used == options
  }

  // The list is printed in one place, which sees to the labels first.
  claim never uses Stdout except [deliver]

  match command {
    :level(input, output, options) => level(input.path(), output.path(), options)
    :check(input, listing) => check(input.path(), listing)
    :demo(output, options) => write_demo(output.path(), options)
  }
}

fn report_refusal(refusal: outputs.Refusal) -> u8 {
  (exit_code, message) = (refusal.look.exit_code, refusal.obstacle.message)
  if refusal.obstacle is :named_recording { return io.report(exit_code, "leveler: {message}") }
  io.report(exit_code, "leveler: {refusal.path}: {message}")
}

fn run_and_report(command: Command) -> u8 {
  run(command) catch e {
    return match e {
      wav.Problem(problem) => io.report(1, "leveler: can't use the recording: {problem.message}")
      room_tone.Refusal(refusal) => io.report(
        1,
        "leveler: can't measure the room: {room_tone.explanation(refusal.problem, refusal.choice)}",
      )
      outputs.Refusal(refusal) => report_refusal(refusal)
      io.Error(error) if error.reason is :canceled => 1
      io.Error(error) => io.report(1, "leveler: {error}")
    }
  }

  0
}

fn main() -> u8 {
  leveler = cli.read<Leveler>("leveler") catch e { return cli.report(e) }

  // A save that's canceled removes its unfinished file, which one that's killed can't.
  (exit_code, received) =
    sockets.until_signal([:int, :term, :hup], 5s, () => run_and_report(leveler.command))

  if received is some(signal) { Signals.exit_with_signal(signal) }
  exit_code
}
