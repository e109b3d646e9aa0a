// How `check` and `level` both begin: they read the header, and measure the room tone if asked to.
import io
import ./meter { Thresholds }
import ./recording { Recording }
import ./room_tone { Choice, Refusal, RoomTone }

// What counts as silence and as clipping.
pub data Settings { thresholds: Thresholds, min_silence: Duration, room: Choice? = none }

// A recording that's ready to be measured, and all that its blocks are judged by.
pub type Reading {
  pub readonly source: Recording,
  pub readonly settings: Settings,
  pub readonly tone: RoomTone?,
}
  claim (@tone is none) == (@settings.room is none)

pub fn Reading.new(file: io.File, settings: Settings) -> Reading {
  claim if succeeds { result.settings == settings }

  // The room tone is the one that was measured where the settings ask.
  claim if succeeds and settings.room is some(asked) {
    any room_tone.measure(_, choice) returned found { choice == asked and result.tone == found }
  }

  source = Recording(file)
  tone = settings.room.map(choice => room_tone.measure(source, choice))
  Reading { source, settings, tone }
}

type Outcome<T> = done(T) | refused(Refusal)

// Does the work, and fails if the file changed meanwhile. A change can be what spoiled the room
// tone, so a refusal of that is held back until the file has been found unchanged.
pub fn with_recording<T: Owned>(
  file: io.File,
  settings: Settings,
  work: fn(Reading) -> T fails io.Error,
) -> T {
  outcome: Outcome<T> = file.fail_if_changed(() => {
    reading = Reading(file, settings) catch Refusal(refusal) { return :refused(refusal) }
    :done(work(reading))
  })

  match take outcome {
    :done(result) => result
    :refused(refusal) => fail refusal
  }
}
