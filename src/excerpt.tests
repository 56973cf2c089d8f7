fn texts_of(sample: Str) -> List<Text> {
  lines_of(sample).map(line => "{line.number}:{sample[line.start..line.end]}")
}

test "a line includes its line feed, and the last may have none" {
  expect texts_of("") == []
  expect texts_of("a\r\n\nb\rc") == ["1:a\r\n", "2:\n", "3:b\rc"]
  expect texts_of("a\n") == ["1:a\n"]
}

fn Excerpt.steps_without(take self, first: Size, end: Size) -> List<Step> {
  @drop_lines(first, end)
  @steps
}

test "a cut goes with the line of the byte before it" {
  steps: List<Step> = [:cut(0), :cut(2), :cut(3), :pause(4, 9), :pause(5, 9), :cut(6)]
  all = Excerpt.new("a\nb\nc\n", steps)
  expect all.steps_without(0, 1) == [:cut(0), :cut(1), :pause(2, 9), :pause(3, 9), :cut(4)]
  expect all.steps_without(1, 2) == [:cut(0), :cut(2), :pause(3, 9), :cut(4)]
  expect all.steps_without(1, 3) == [:cut(0), :cut(2)]
}

test "stalls, clogs and hang-ups keep their numbers" {
  steps: List<Step> = [:stall(1, 9), :clog(3, 9), :hang_up(4)]
  expect Excerpt.new("a\nb\n", steps).steps_without(0, 1) == steps
}

// A model in which each byte carries its line's number, and the cut that follows it.
data Marked { byte: u8, number: Int, has_cut: Bool }

test "any series of drops matches a model" (drawn: List<(u8, Bool)>, drops: List<(u8, u8)>) {
  var model = List<Marked>()
  for (pick, has_cut) in drawn {
    number = model.count(marked => marked.byte == '\n') + 1
    model.push(Marked { byte: if pick % 3 == 0 { '\n' } else { pick }, number, has_cut })
  }

  sample = model.map(marked => marked.byte)
  steps = cuts_in(model)
  var kept = Excerpt.new(sample, steps)
  for (a, b) in drops {
    first = Int(a) % (kept.lines.size + 1)
    end = min(first + b % 3, kept.lines.size)
    gone = kept.lines[first..end].map(line => Int(line.number))
    model.retain(marked => not gone.has(marked.number))
    kept.drop_lines(first, end)
    expect kept.bytes() == model.map(marked => marked.byte)
    expect kept.steps == cuts_in(model)
  }
}

fn cuts_in(model: [Marked]) -> List<Step> {
  var steps: List<Step> = [:cut(0)]
  for at, marked in model {
    if marked.has_cut { steps.push(:cut(at + 1)) }
  }

  steps
}
