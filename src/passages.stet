// Finds the silences and the clipped passages among a recording's blocks.
import ./blocks { Survey }

// Clipping that comes back within half a second is part of the same passage.
const clipping_gap = blocks.per_second / 2

pub type Kind = silence | clipping(samples: Int)
pub data Passage { start: Duration, end: Duration, kind: Kind }

// The blocks from `first` up to but not including `end`.
data Run { first: Size, end: Size }

// Groups the marked blocks into runs, which may have up to `max_gap` unmarked blocks in a row.
fn find_runs(marks: [Bool], max_gap: Size) -> List<Run> {
  var runs = List<Run>()
  for at, is_marked in marks {
    if not is_marked { continue }
    if runs.last() is some(last) and at - last.end <= max_gap {
      runs[runs.size - 1].end = at + 1
    } else {
      runs.push(Run { first: at, end: at + 1 })
    }
  }

  runs
}

// Lists the passages in the order in which they start.
pub fn find(survey: Survey, min_silence: Duration) -> List<Passage> {
  var found = List<Passage>()
  for run in find_runs(survey.blocks.map(blocks.is_silent), 0) {
    silence = passage(survey, run, :silence)
    if silence.end - silence.start >= min_silence { found.push(silence) }
  }

  for run in find_runs(survey.blocks.map(block => block.clipped > 0), clipping_gap) {
    samples = survey.blocks[run.first..run.end].sum(block => block.clipped)
    found.push(passage(survey, run, :clipping(samples)))
  }

  found.sort_by(each => each.start)
  found
}

fn passage(survey: Survey, run: Run, kind: Kind) -> Passage {
  Passage { start: survey.time_of(run.first), end: survey.time_of(run.end), kind }
}
