// A case as it's saved: a schedule, and either the sample that its offsets refer to or a checksum
// of it. The command isn't in it, so a case from someone else can't run anything.
import codec
import json { Json }
import sha256
import ./schedule { Step }
import ./subject { CannotTest }

const standard_base64 = codec.Base64Options { url: false, padded: true }

pub data Case { sample_sha256: Text?, sample_base64: Text?, steps: List<Step> }

pub Case is Json {
  is_saved = true
  null_is_none = false
}

// What a case file asks for.
pub data Replay { sample: List<u8>, steps: List<Step> }

pub fn Case.new(sample: [u8], steps: [Step]) -> Case {
  claim result.steps == steps and result.sample_base64 is none

  Case { sample_sha256: checksum(sample), sample_base64: none, steps: copy steps }
}

pub fn Case.with_sample(sample: [u8], steps: [Step]) -> Case {
  claim result.steps == steps and result.holds(sample)

  Case { sample_sha256: none, sample_base64: codec.base64(sample), steps: copy steps }
}

pub spec fn Case.holds(self, sample: [u8]) -> Bool {
  @sample_sha256 is none
    and @sample_base64 is some(text)
    and codec.from_base64_exact(text, standard_base64) == some(sample)
}

pub fn Case.encode(self) -> Text {
  claim json.try_decode<Case>(result) == self
  claim json.spells(result, self)  // So the strict reader below gives the same.

  json.encode(self)
}

// Reads a saved case, which has to be one for the sample that's given, if there is one.
pub fn load(contents: [u8], take given: List<u8>?) -> Replay {
  claim if succeeds {
    any json.decode_strict<Case> returned case {
      result.steps == case.steps and (case.sample_base64 is none or case.holds(result.sample))
    }
  }

  claim if succeeds { (old given) is none or old given == result.sample }

  case = json.decode_strict<Case>(contents) catch e { fail refusal("isn't valid: {e}") }
  sample = case.sample(given)
  if case.steps.is_empty() { fail refusal("has no steps") }
  if schedule.input_stops(case.steps).any(stop => stop.at > sample.size) {
    fail refusal("has a step past the end of the sample")
  }

  Replay { sample, steps: case.steps }
}

fn Case.sample(self, take given: List<u8>?) -> List<u8> {
  match (@sample_sha256, @sample_base64) {
    (some(expected), none) => {
      sample = given else fail refusal("doesn't hold its sample, so --input is needed")
      if checksum(sample) == expected { return sample }
    }
    (none, some(text)) => {
      sample = codec.from_base64_exact(text, standard_base64)
        else fail refusal("isn't valid: sample_base64 isn't standard, padded base64")
      if given is none or given == sample { return sample }
    }
    else => fail refusal("isn't valid: it needs just one of sample_sha256 and sample_base64")
  }

  fail refusal("was saved for a different sample")
}

fn checksum(sample: [u8]) -> Text { codec.hex(sha256.sha256(sample)) }

fn refusal(problem: Str) -> CannotTest { CannotTest { reason: "the case {problem}" } }
