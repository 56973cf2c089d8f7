// A case as it's saved: a schedule, and a checksum of the sample that its offsets refer to. The
// command isn't in it, so a case from someone else can't run anything.
import codec
import json { Json }
import sha256
import ./schedule { Step }
import ./subject { CannotTest }

pub data Case { sample_sha256: Text, steps: List<Step> }

pub Case is Json { is_saved = true }

pub fn Case.new(sample: [u8], steps: [Step]) -> Case {
  claim result.steps == steps

  Case { sample_sha256: checksum(sample), steps: copy steps }
}

pub fn Case.encode(self) -> Text {
  claim json.try_decode<Case>(result) == self
  claim json.spells(result, self)  // So the strict reader below gives the same.

  json.encode(self)
}

// Returns a saved case's schedule, if it's one for this sample.
pub fn steps_for(sample: [u8], contents: [u8]) -> List<Step> {
  claim if succeeds {
    any json.decode_strict<Case> returned case { result == case.steps }
  }

  case = json.decode_strict<Case>(contents) catch e { fail refusal("isn't valid: {e}") }
  if case.sample_sha256 != checksum(sample) { fail refusal("was saved for a different sample") }
  if case.steps.is_empty() { fail refusal("has no steps") }
  if schedule.input_stops(case.steps).any(stop => stop.at > sample.size) {
    fail refusal("has a step past the end of the sample")
  }

  case.steps
}

fn checksum(sample: [u8]) -> Text { codec.hex(sha256.sha256(sample)) }

fn refusal(problem: Str) -> CannotTest { CannotTest { reason: "the case {problem}" } }
