// The words of the report. Each function returns lines for main to print.
import codec
import ./bench { Failure }
import ./calm { Baseline, Unstable }
import ./difference
import ./search { Finding }
import ./verdict { Ending, Run }

const error_lines_shown = 3

pub fn baseline(recorded: Baseline, runs: Int) -> List<Text> {
  answer = recorded.answer
  var lines: List<Text> = [
    "{runs} calm runs agree: {outcome(answer.output, :exited(answer.exit_code))}",
  ]

  // A command that only complains about its arguments would pass every schedule.
  if answer.exit_code != 0 or answer.output.is_empty() { lines += errors(recorded.error_tail) }
  lines
}

pub fn unstable(runs: Unstable) -> List<Text> {
  heading: List<Text> = ["UNSTABLE: calm runs disagree, so no schedule can be blamed."]
  heading + comparison("first", runs.first, "later", runs.later)
}

pub fn passed(schedules: Int) -> List<Text> {
  ["PASS: no fault in {schedules.with_noun("schedule", "schedules")}."]
}

pub fn failed(finding: Finding, recorded: Baseline) -> List<Text> {
  failure = finding.failure
  var lines: List<Text> = ["", "FAIL: {headline(failure)}."]
  lines += comparison("calm", recorded.as_run(), "awkward", failure.run)
  if failure.run.reader_left {
    lines.push("The reader had left, so only what it read had to match.")
  }

  lines.push("It failed again in {finding.failed_replays} of {finding.replays} replays.")
  if finding.failed_replays < finding.replays {
    lines.push("So the failure is intermittent, and the schedule may not be its cause.")
  }

  lines
}

fn headline(failure: Failure) -> Str {
  match failure.fault {
    :hung => "the command hung"
    :crashed => "the command was killed by a signal"
    :changed => "the answer changed"
    :truncated if failure.run.ending is :exited(0) =>
      "the command reported success with only part of the answer"
    :truncated => "the command gave only part of the answer"
    :extended => "the command printed more than the answer"
    :exit_code_changed => "the exit code changed"
  }
}

fn comparison(label: Str, run: Run, other_label: Str, other: Run) -> List<Text> {
  width = max(label.size, other_label.size) + 2
  outcomes: List<Text> = [
    "  {label.pad_end(width)}{outcome(run.output, run.ending)}",
    "  {other_label.pad_end(width)}{outcome(other.output, other.ending)}",
  ]

  // What a reader that left never saw isn't a difference.
  expected = if other.reader_left {
    run.output.first_items(other.output.size)
  } else {
    run.output[..]
  }

  outcomes + difference.show(label, expected, other_label, other.output) + errors(other.error_tail)
}

fn outcome(output: [u8], ending: Ending) -> Text {
  how: Text = match ending {
    :exited(code) => "exit code {code}"
    :killed(signal) => "killed by {verdict.signal_name(signal)}"
    :hung => "stopped at the time limit"
    :overflowed => "stopped for printing too much"
  }

  "{output.size.with_noun("byte", "bytes")} of output, {how}"
}

fn errors(tail: [u8]) -> List<Text> {
  text = tail.trim()
  if text.is_empty() { return [] }
  heading: List<Text> = ["Its standard error ended with:"]
  last_lines = text.split('\n').map(line => "  {codec.escape_bytes(line)}")
  heading + last_lines.last_items(error_lines_shown)
}
