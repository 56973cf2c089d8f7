// Some of a sample's lines, and what's left of a schedule once the others have gone.
import ./schedule { Step }
import ./shrink

// Where a line is in the whole sample. Lines are numbered from 1.
pub data Line { number: Size, start: Size, end: Size } where start < end

pub type Excerpt {
  pub readonly whole: [u8],
  pub readonly lines: List<Line>,
  pub readonly steps: List<Step>,
  pub readonly whole_steps: [Step],
}
  claim are_lines_of(@whole, @lines)
  claim come_from(@steps, @whole_steps, origins(@lines))

// Whether these are whole lines of the sample, in order.
pub spec fn are_lines_of(sample: [u8], lines: [Line]) -> Bool {
  (every line in lines { is_line_of(sample, line) }) and every later in 0..lines.size {
    every sooner in 0..later { lines[sooner].end <= lines[later].start }
  }
}

spec fn is_line_of(sample: [u8], line: Line) -> Bool {
  line.end <= sample.size
    and (line.start == 0 or sample[line.start - 1] == '\n')
    and (line.end == sample.size or sample[line.end - 1] == '\n')
    and (every at in line.start..line.end - 1 { sample[at] != '\n' })
    and line.number == sample[..line.start].count(byte => byte == '\n') + 1
}

// Where each byte of these lines is in the whole sample.
pub spec fn origins(lines: [Line]) -> [Int] {
  lines.flat_map(line => range_list(line.start, line.end))
}

pub spec fn bytes_at(sample: [u8], places: [Int]) -> [u8] {
  places.map(at => sample.get(at) else 0)
}

pub spec fn come_from(steps: [Step], whole_steps: [Step], places: [Int]) -> Bool {
  every step in steps {
    any first in whole_steps { stands_for(step, first, places) }
  }
}

// Whether `step` does in an excerpt what `first` does in the whole sample.
spec fn stands_for(step: Step, first: Step, places: [Int]) -> Bool {
  match step {
    :cut(at) => first is :cut(place) and follows_same_byte(at, place, places)
    :pause(at, ms) =>
      first is :pause(place, wait) and wait == ms and follows_same_byte(at, place, places)
    :stall(_, _) | :clog(_, _) | :hang_up(_) => step == first
  }
}

spec fn follows_same_byte(at: Int, place: Int, places: [Int]) -> Bool {
  if at <= 0 { place == 0 } else { at <= places.size and places[at - 1] == place - 1 }
}

// Has every line. A step past the end of the sample follows no byte, and is left out.
pub fn Excerpt.new(whole: [u8], steps: [Step]) -> Excerpt {
  claim result.whole == whole and result.whole_steps == steps
  claim result.steps.size <= steps.size
    and shrink.total_wait(result.steps) <= shrink.total_wait(steps)

  Excerpt {
    whole,
    lines: lines_of(whole),
    steps: steps.filter(step => not (step is :cut(at) | :pause(at, _) and at > whole.size)),
    whole_steps: steps,
  }
}

fn lines_of(sample: [u8]) -> List<Line> {
  claim are_lines_of(sample, result)
  claim origins(result) == range_list(0, sample.size)

  var lines = List<Line>(), start: Size = 0
  for at, byte in sample {
    invariant start == 0 or start == sample.size or sample[start - 1] == '\n'
    invariant every inner in start..at { sample[inner] != '\n' }
    invariant start == sample.size or lines.size == sample[..start].count(other => other == '\n')
    invariant every line in lines { line.end <= start }
    invariant origins(lines) == range_list(0, start)

    if byte == '\n' or at + 1 == sample.size {
      lines.push(Line { number: lines.size + 1, start, end: at + 1 })
      start = at + 1
    }
  }

  lines
}

pub fn Excerpt.bytes(self) -> List<u8> {
  claim result == bytes_at(@whole, origins(@lines))

  var bytes = List<u8>()
  for at, line in @lines {
    invariant bytes == bytes_at(@whole, origins(@lines[..at]))

    bytes.extend(@whole[line.start..line.end])
  }

  bytes
}

// Drops the lines in `first..end`, and the cuts and pauses that follow their bytes.
pub fn Excerpt.drop_lines(edit self, first: Size, end: Size) {
  require first <= end <= @lines.size
  claim @whole == old @whole and @whole_steps == old @whole_steps
  claim @lines == (old @lines)[..first] + (old @lines)[end..]
  claim @steps.size <= old @steps.size
  claim shrink.total_wait(@steps) <= shrink.total_wait(old @steps)

  gap_start = size_of(@lines[..first])
  gap_size = size_of(@lines[first..end])
  spec places = origins(@lines)
  prove places == origins(@lines[..first]) + origins(@lines[first..end]) + origins(@lines[end..])
  @lines.remove_range(first, end)
  prove origins(@lines) == places[..gap_start] + places[gap_start + gap_size..]
  @steps = @steps.filter_map(step => moved(step, gap_start, gap_size))
}

pub fn size_of(lines: [Line]) -> Size {
  claim result == origins(lines).size

  lines.sum(line => line.end - line.start)
}

fn moved(step: Step, gap_start: Size, gap_size: Size) -> Step? {
  match step {
    :cut(at) => Step.cut(try moved_place(at, gap_start, gap_size))
    :pause(at, ms) => Step.pause(try moved_place(at, gap_start, gap_size), ms)
    :stall(_, _) | :clog(_, _) | :hang_up(_) => step
  }
}

// A place belongs to the byte before it, so one at the gap's start stays, and one at its end goes.
fn moved_place(at: Size, gap_start: Size, gap_size: Size) -> Size? {
  if at <= gap_start { at } else if at > gap_start + gap_size { at - gap_size } else { none }
}
