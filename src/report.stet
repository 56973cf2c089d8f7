// The words of the report. Each function returns lines for main to print.
import codec
import ./bench { Failure }
import ./calm { Baseline, Complaint, Unstable }
import ./difference
import ./excerpt { Line }
import ./plan
import ./schedule { Step }
import ./search { Finding, SmallFinding }
import ./verdict { Answer, Ending, Run }

const error_lines_shown = 3
const steps_shown = 10
const sample_lines_shown = 10
const line_bytes_shown = 100

pub fn baseline(recorded: Baseline, runs: Int) -> List<Text> {
  answer = recorded.answer
  var lines: List<Text> = [
    "{runs} calm runs agree: {outcome(answer.output, :exited(answer.exit_code))}",
  ]

  // A warning may explain an odd answer.
  if answer.exit_code != 0 or answer.output.is_empty() { lines += errors(recorded.error_tail) }
  lines
}

pub fn complaint(problem: Complaint) -> List<Text> {
  heading: List<Text> = [
    "even in calm runs, the command complains and fails with exit code {problem.exit_code}",
  ]

  heading + errors(problem.error_tail)
}

pub fn unstable(runs: Unstable) -> List<Text> {
  heading: List<Text> = ["UNSTABLE: calm runs disagree, so no schedule can be blamed."]
  heading + comparison("first", runs.first, "later", runs.later)
}

pub fn wrong_output(expected: [u8], answer: Answer) -> List<Text> {
  var lines: List<Text> = [
    "",
    "FAIL: even a calm run gives the wrong output.",
    "  expected  {size_text(expected.size)} of output",
    "  calm      {outcome(answer.output, :exited(answer.exit_code))}",
  ]

  lines += difference.show("expected", expected, "calm", answer.output)
  lines.push("No schedule was tried, so there's no case to save.")
  lines
}

pub fn passed(runs: Int) -> List<Text> {
  ["PASS: no fault in {runs.with_noun("awkward run", "awkward runs")}."]
}

pub fn failed(finding: Finding, recorded: Baseline) -> List<Text> {
  fault(finding.failure, recorded) + case(finding, recorded.sample)
}

// `whole` is the sample that the user gave.
pub fn failed_small(small: SmallFinding, whole: [u8]) -> List<Text> {
  fault(small.finding.failure, small.baseline)
    + sample_listing(whole, small.lines, small.lines_at_first)
    + case(small.finding, small.baseline.sample)
}

fn fault(failure: Failure, recorded: Baseline) -> List<Text> {
  var lines: List<Text> = ["", "FAIL: {headline(failure)}."]
  lines += comparison("calm", recorded.as_run(), "awkward", failure.run)
  if failure.run.reader_left {
    lines.push("The reader had left, so only what it read had to match.")
  }

  lines.push("")
  lines
}

fn sample_listing(whole: [u8], kept: [Line], lines_at_first: Size) -> List<Text> {
  origin: Text = if kept.size < lines_at_first {
    ", down from {extent(lines_at_first, whole.size)}"
  } else {
    ""
  }

  var lines: List<Text> = ["The sample has {extent(kept.size, excerpt.size_of(kept))}{origin}:"]
  for line in kept.first_items(sample_lines_shown) {
    bytes = whole[line.start..line.end]
    shown = codec.escape_bytes(bytes.first_items(line_bytes_shown))
    lines.push(
      "  line {line.number}: {shown}{if bytes.size > line_bytes_shown { "..." } else { "" }}"
    )
  }

  if kept.size > sample_lines_shown { lines.push("  and {kept.size - sample_lines_shown} more") }
  lines
}

fn extent(lines: Size, bytes: Size) -> Text {
  "{lines.with_noun("line", "lines")} ({size_text(bytes)})"
}

fn case(finding: Finding, sample: [u8]) -> List<Text> {
  steps = finding.failure.steps
  origin: Text = if steps.size < finding.steps_at_first {
    ", down from {finding.steps_at_first.with_commas()}"
  } else {
    ""
  }

  var lines: List<Text> = ["The case has {steps.size.with_noun("step", "steps")}{origin}:"]
  for step in steps.first_items(steps_shown) { lines += describe(step, sample) }
  if steps.size > steps_shown { lines.push("  and {steps.size - steps_shown} more") }

  lines.push("It failed again in {finding.failed_replays} of {finding.replays} replays.")
  if finding.failed_replays < finding.replays {
    lines.push("So the failure is intermittent, and the schedule may not be its cause.")
  }

  if finding.ran_out_of_tries { lines.push("More --shrink-tries may find a smaller case.") }
  lines
}

fn describe(step: Step, sample: [u8]) -> List<Text> {
  match step {
    :cut(at) => input_step("cut the input", sample, at)
    :pause(at, ms) => input_step("pause the input for {Duration.from_ms(ms)}", sample, at)
    :stall(at, ms) => ["  stop reading for {Duration.from_ms(ms)} after {size_text(at)} of output"]
    :clog(room, ms) => {
      but_for: Text = if room > 0 { " but for {size_text(room)}" } else { "" }
      ["  start with the output pipe full{but_for}, and read nothing for {Duration.from_ms(ms)}"]
    }
    :hang_up(at) => ["  close the reading end after {size_text(at)} of output"]
  }
}

fn input_step(action: Str, sample: [u8], at: Size) -> List<Text> {
  [
    "  {action} after {size_text(at)}{landmark(sample, at)}",
    "    {difference.show_cut(sample, at)}",
  ]
}

fn landmark(sample: [u8], at: Size) -> Str {
  if plan.is_inside_character(sample, at) { return ", inside a character" }
  if plan.is_inside_line_ending(sample, at) { return ", between CR and LF" }
  if at == 0 { return ", at its start" }
  if at == sample.size - 1 { return ", just before the last byte" }
  if at == sample.size { ", just before it ends" } else { "" }
}

fn size_text(bytes: Int) -> Text { bytes.with_noun("byte", "bytes") }

fn headline(failure: Failure) -> Str {
  match failure.fault {
    :hung => "the command hung"
    :crashed => "the command was killed by a signal"
    :changed => "the answer changed"
    :truncated if failure.run.ending is :exited(0) =>
      "the command reported success with only part of the answer"
    :truncated => "the command gave only part of the answer"
    :extended => "the command printed more than the answer"
    :exit_code_changed => "the exit code changed"
  }
}

fn comparison(label: Str, run: Run, other_label: Str, other: Run) -> List<Text> {
  width = max(label.size, other_label.size) + 2
  outcomes: List<Text> = [
    "  {label.pad_end(width)}{outcome(run.output, run.ending)}",
    "  {other_label.pad_end(width)}{outcome(other.output, other.ending)}",
  ]

  // What a reader that left never saw isn't a difference.
  expected = if other.reader_left {
    run.output.first_items(other.output.size)
  } else {
    run.output[..]
  }

  outcomes + difference.show(label, expected, other_label, other.output) + errors(other.error_tail)
}

fn outcome(output: [u8], ending: Ending) -> Text {
  how: Text = match ending {
    :exited(code) => "exit code {code}"
    :killed(signal) => "killed by {verdict.signal_name(signal)}"
    :hung => "stopped at the time limit"
    :overflowed => "stopped for printing too much"
  }

  "{size_text(output.size)} of output, {how}"
}

fn errors(tail: [u8]) -> List<Text> {
  text = tail.trim()
  if text.is_empty() { return [] }
  heading: List<Text> = ["Its standard error ended with:"]
  last_lines = text.split('\n').map(line => "  {codec.escape_bytes(line)}")
  heading + last_lines.last_items(error_lines_shown)
}
