// Some of a sample's lines, and what's left of a schedule once the others have gone.
import ./schedule { Step }

// Where a line is in the whole sample. Lines are numbered from 1.
pub data Line { number: Size, start: Size, end: Size } where start < end

pub type Excerpt {
  pub readonly whole: [u8],
  pub readonly lines: List<Line>,
  pub readonly steps: List<Step>,
  pub readonly whole_steps: [Step],
}
  // It has only whole lines, in order.
  claim every line in @lines { is_line_of(@whole, line) }
  claim every later in 0..@lines.size {
    every sooner in 0..later { @lines[sooner].end <= @lines[later].start }
  }

  claim every step in @steps {
    any first in @whole_steps { stands_for(step, first, origins(@lines)) }
  }

pub spec fn is_line_of(sample: [u8], line: Line) -> Bool {
  line.end <= sample.size
    and (line.start == 0 or sample[line.start - 1] == '\n')
    and (line.end == sample.size or sample[line.end - 1] == '\n')
    and (every at in line.start..line.end - 1 { sample[at] != '\n' })
    and line.number == sample[..line.start].count(byte => byte == '\n') + 1
}

// Where each byte of these lines is in the whole sample.
pub spec fn origins(lines: [Line]) -> [Int] {
  lines.flat_map(line => range_list(line.start, line.end))
}

// Whether `step` does in an excerpt what `first` does in the whole sample.
pub spec fn stands_for(step: Step, first: Step, places: [Int]) -> Bool {
  match step {
    :cut(at) => first is :cut(place) and follows_same_byte(at, place, places)
    :pause(at, ms) =>
      first is :pause(place, wait) and wait == ms and follows_same_byte(at, place, places)
    :stall(_, _) | :clog(_, _) | :hang_up(_) => step == first
  }
}

spec fn follows_same_byte(at: Int, place: Int, places: [Int]) -> Bool {
  if at <= 0 { place == 0 } else { at <= places.size and places[at - 1] == place - 1 }
}

// Has every line. A step past the end of the sample follows no byte, and is left out.
pub fn Excerpt.new(whole: [u8], steps: [Step]) -> Excerpt {
  claim result.whole == whole and result.whole_steps == steps

  Excerpt {
    whole,
    lines: lines_of(whole),
    steps: steps.filter(step => not (step is :cut(at) | :pause(at, _) and at > whole.size)),
    whole_steps: steps,
  }
}

fn lines_of(sample: [u8]) -> List<Line> {
  var lines = List<Line>(), start: Size = 0
  for at, byte in sample {
    if byte == '\n' or at + 1 == sample.size {
      lines.push(Line { number: lines.size + 1, start, end: at + 1 })
      start = at + 1
    }
  }

  lines
}

pub fn Excerpt.bytes(self) -> List<u8> {
  claim result == origins(@lines).map(at => @whole[at])

  var bytes = List<u8>()
  for line in @lines { bytes.extend(@whole[line.start..line.end]) }
  bytes
}

// Drops the lines in `first..end`, and the cuts and pauses that follow their bytes.
pub fn Excerpt.drop_lines(edit self, first: Size, end: Size) {
  require first <= end <= @lines.size
  claim @whole == old @whole and @whole_steps == old @whole_steps
  claim @lines == (old @lines)[..first] + (old @lines)[end..]
  claim @steps.size <= old @steps.size

  gap_start = size_of(@lines[..first])
  gap_size = size_of(@lines[first..end])
  @lines.remove_range(first, end)
  @steps = @steps.filter_map(step => moved(step, gap_start, gap_size))
}

pub fn size_of(lines: [Line]) -> Size { lines.sum(line => line.end - line.start) }

fn moved(step: Step, gap_start: Size, gap_size: Size) -> Step? {
  match step {
    :cut(at) => Step.cut(try moved_place(at, gap_start, gap_size))
    :pause(at, ms) => Step.pause(try moved_place(at, gap_start, gap_size), ms)
    :stall(_, _) | :clog(_, _) | :hang_up(_) => step
  }
}

// A place belongs to the byte before it, so one at the gap's start stays, and one at its end goes.
fn moved_place(at: Size, gap_start: Size, gap_size: Size) -> Size? {
  if at <= gap_start { at } else if at > gap_start + gap_size { at - gap_size } else { none }
}
