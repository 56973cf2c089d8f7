// Where every run, calm or awkward, splits a sample that's too large for a pipe.
import ./pipes

// Returns where the piece that begins after `start` bytes ends.
pub fn end(sample: [u8], start: Size) -> Size {
  require start < sample.size

  // Any sample gets through, and what fits in a pipe comes in one piece.
  claim start < result <= min(start + 65_536, sample.size)
  claim if sample.size - start <= 65_536 { result == sample.size }

  // Any other piece ends after its last line feed, or if it can have none, as late as is harmless.
  claim if sample.size - start > 65_536 {
    every at in result..start + 65_536 { sample[at] != '\n' }
  }

  claim if sample.size - start > 65_536 and sample[result - 1] != '\n' {
    (every at in start..result { sample[at] != '\n' }) and every at in result + 1..=start + 65_536 {
      splits_character(sample, at) or splits_line_ending(sample, at)
    }
  }

  // The harm: a calm run is split where a filter may break.
  claim is_calm_split(sample, result)

  if end_of_lines(sample, start, pipes.capacity) is some(at) { return at }
  limit = start + pipes.capacity
  if sample[limit - 1] == '\r' and sample[limit] == '\n' { return limit - 1 }
  for lead in limit - 3..limit {
    if sample.decode_char(lead) is some((_, size)) and lead + size > limit { return lead }
  }

  limit
}

// Returns where the lines that fit in `max_bytes` end, or none if not even one does.
pub fn end_of_lines(sample: [u8], start: Size, max_bytes: Size) -> Size? {
  if sample.size - start <= max_bytes { return sample.size }
  line_feed = try sample[start..start + max_bytes].find_last('\n')
  start + line_feed + 1
}

pub spec fn is_calm_split(sample: [u8], at: Int) -> Bool {
  not splits_character(sample, at)
    and not splits_line_ending(sample, at)
    and not splits_short_line(sample, at)
}

spec fn splits_character(sample: [u8], at: Int) -> Bool {
  any lead in 0..sample.size {
    utf8_whole(sample, lead) and lead < at < lead + utf8_width(sample[lead])
  }
}

spec fn splits_line_ending(sample: [u8], at: Int) -> Bool {
  sample.get(at - 1) == '\r' and sample.get(at) == '\n'
}

spec fn splits_short_line(sample: [u8], at: Int) -> Bool {
  any first in 0..at {
    any past in at + 1..=sample.size { past - first <= 65_536 and is_line(sample, first, past) }
  }
}

// A line includes its line feed, which the last one may lack.
spec fn is_line(sample: [u8], first: Int, past: Int) -> Bool {
  (first == 0 or sample.get(first - 1) == '\n')
    and (past == sample.size or sample.get(past - 1) == '\n')
    and every at in first..past - 1 { sample.get(at) != '\n' }
}
