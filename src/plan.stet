// Chooses the schedules to try on a sample.
import random
import ./pipes
import ./schedule { Millis, Step }

pub data Trial { name: Text, steps: List<Step> }

// Each cut costs a trip through the scheduler, so a schedule has no more than this many. In a large
// sample, the seed picks among the places.
const max_cuts = 2048

pub data Settings {
  pause: Millis,
  long_pause: Millis,  // long enough for the command to start, and to get through a calm run
  mixtures: Size,
  seed: u64,
}

// The plainest schedules come first, since a failure in one of them is quickest to shrink.
pub fn trials(sample: [u8], answer_size: Size, settings: Settings) -> List<Trial> {
  // No command passes just because nothing was tried.
  claim not result.is_empty() and every trial in result { not trial.steps.is_empty() }

  var rng = random.new(settings.seed)
  var all =
    input_trials(sample, settings, edit rng) + output_trials(sample.size, answer_size, settings)
  for number in 1..=settings.mixtures {
    steps = mixture(sample.size, answer_size, settings, edit rng)
    all.push(Trial { name: "random mixture {number}", steps })
  }

  all.filter(trial => not trial.steps.is_empty())
}

fn input_trials(sample: [u8], settings: Settings, edit rng: random.Rng) -> List<Trial> {
  size = sample.size
  in_characters = places(size, edit rng, at => is_inside_character(sample, at))
  in_line_endings = places(size, edit rng, at => is_inside_line_ending(sample, at))
  at_line_ends = places(size, edit rng, at => sample[at] == '\n' or sample[at - 1] == '\n')
  first_byte = inner_places([1], size)
  last_byte = inner_places([size - 1], size)
  each_kind = in_characters.first_items(1)
    + in_line_endings.first_items(1)
    + at_line_ends.first_items(2)
    + inner_places([size / 2], size)
    + last_byte

  [
    cuts("cuts inside multibyte characters", in_characters),
    cuts("cuts between CR and LF", in_line_endings),
    cuts("a cut just before the last byte", last_byte),
    cuts("a cut after the first byte", first_byte),
    cuts("cuts on both sides of line ends", at_line_ends),
    cuts("a byte at a time", inner_places(List.filled_by(max_cuts, i => i + 1), size)),
    pauses("a late start", [0], settings.long_pause),
    pauses("pauses while writing", Set.of(each_kind).keys().sorted(), settings.pause),
    pauses("a late end of input", [size], settings.pause),
  ]
}

fn output_trials(sample_size: Size, answer_size: Size, settings: Settings) -> List<Trial> {
  ms = settings.long_pause
  var planned: List<Trial> = [Trial { name: "a full output pipe", steps: [:clog(0, ms)] }]
  if answer_size > pipes.page {
    planned.push(Trial { name: "a nearly full output pipe", steps: [:clog(pipes.page, ms)] })
  }

  if answer_size / 2 > pipes.capacity {
    planned.push(Trial {
      name: "a stall halfway through the answer",
      steps: [:stall(answer_size / 2, ms)],
    })
  }

  planned.push(Trial { name: "a reader that has already left", steps: [:hang_up(0)] })
  planned.push(Trial {
    name: "a reader that leaves a full pipe",
    steps: [:clog(0, ms), :hang_up(0)],
  })

  // Half of the input is held back, so that the command has more to write once the reader is gone.
  if answer_size > 1 {
    planned.push(Trial {
      name: "a reader that leaves after one byte",
      steps: [:pause(sample_size / 2, settings.pause), :hang_up(1)],
    })
  }

  if answer_size / 2 > 1 {
    planned.push(Trial { name: "a reader that leaves halfway", steps: [:hang_up(answer_size / 2)] })
  }

  planned
}

// Some faults need two things at once, or are hidden when every fragment is tiny.
fn mixture(
  sample_size: Size,
  answer_size: Size,
  settings: Settings,
  edit rng: random.Rng,
) -> List<Step> {
  var steps = List<Step>()
  if sample_size > 1 {
    // Every order of magnitude is as likely, from one cut up to the most.
    most = min(max_cuts, sample_size - 1)
    count = most >> rng.below(most.bit_width())
    offsets = Set.of(List.filled_by(count, _ => 1 + rng.below(sample_size - 1)))
    steps = offsets.keys().sorted().map(at => Step.cut(at))
  }

  if rng.below(2) == 0 {
    steps.push(:pause(rng.below(sample_size + 1), settings.pause))
  }

  if answer_size > 0 {
    // A clog does nothing if the answer fits in its room, or if it's over before a pause is.
    room = rng.below(min(answer_size, pipes.capacity)).round_down(pipes.page)
    if rng.below(3) == 0 {
      steps.push(:clog(room, settings.long_pause + settings.pause))
    }

    if rng.below(3) == 0 { steps.push(:stall(rng.below(answer_size), settings.pause)) }
    if rng.below(4) == 0 { steps.push(:hang_up(rng.below(answer_size))) }
  }

  steps
}

// Whether a cut after `at` bytes comes before a UTF-8 continuation byte.
pub fn is_inside_character(sample: [u8], at: Size) -> Bool {
  0 < at < sample.size and sample[at] is 0x80..=0xbf and sample[at - 1] >= 0x80
}

pub fn is_inside_line_ending(sample: [u8], at: Size) -> Bool {
  0 < at < sample.size and sample[at - 1] == '\r' and sample[at] == '\n'
}

// Returns the places between two bytes that are wanted, in order. If there are too many, each has
// the same chance (reservoir sampling).
fn places(size: Size, edit rng: random.Rng, is_wanted: fn(Size) -> Bool) -> List<Size> {
  var chosen = List<Size>(), seen = 0
  for at in 1..size {
    if not is_wanted(at) { continue }
    seen += 1
    if chosen.size < max_cuts {
      chosen.push(at)
    } else {
      slot = rng.below(seen)
      if slot < max_cuts { chosen[slot] = at }
    }
  }

  chosen.sorted()
}

fn inner_places(candidates: [Int], size: Size) -> List<Size> {
  candidates.filter_map(at => if 0 < at < size { Size.of(at) } else { none })
}

fn cuts(name: Str, offsets: [Size]) -> Trial {
  Trial { name, steps: offsets.map(at => Step.cut(at)) }
}

fn pauses(name: Str, offsets: [Size], ms: Millis) -> Trial {
  Trial { name, steps: offsets.map(at => Step.pause(at, ms)) }
}
