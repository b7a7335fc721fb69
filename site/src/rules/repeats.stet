// Speech that the listener had already heard.
import ./session { Step }

// Words that were cut off the first time are new the second time, so a repeat is just as long as
// the most that this hearing shares with an earlier one.
pub spec fn is_repeat(steps: [Step], heard_ms: [Size], at: Int, ms: Int) -> Bool {
  0 <= at < min(steps.size, heard_ms.size)
    and ms <= heard_ms[at]
    and (every earlier in 0..at {
      if sound_alike(steps, earlier, at) { min(heard_ms[earlier], heard_ms[at]) <= ms }
    })
    and (ms == 0
      or any earlier in 0..at { sound_alike(steps, earlier, at) and ms <= heard_ms[earlier] })
}

pub spec fn sound_alike(steps: [Step], one: Int, other: Int) -> Bool {
  0 <= one < steps.size
    and 0 <= other < steps.size
    and as_spoken(steps[one].speech) == as_spoken(steps[other].speech)
}

// For each step, how much of what was heard had been heard before.
pub fn repeated_ms(steps: [Step], heard_ms: [Size]) -> List<Size> {
  require heard_ms.size == steps.size
  claim result.size == steps.size
  claim every at in 0..steps.size { result[at] <= heard_ms[at] }
  claim every at in 0..steps.size { is_repeat(steps, heard_ms, at, result[at]) }

  var longest = Map<Text, Size>(), repeated = List<Size>()
  for at, step in steps {
    invariant repeated.size == at
    invariant every done in 0..at { is_repeat(steps, heard_ms, done, repeated[done]) }
    invariant every done in 0..at {
      longest.get(as_spoken(steps[done].speech)) is some(ms) and heard_ms[done] <= ms
    }

    invariant every phrase, ms in longest {
      any done in 0..at {
        as_spoken(steps[done].speech) == phrase and heard_ms[done] == ms
      }
    }

    edit before = longest.get_or_insert(as_spoken(step.speech), 0)
    repeated.push(min(before, heard_ms[at]))
    before = max(before, heard_ms[at])
  }

  repeated
}

// Spacing can't be heard, and nor can Romanian's two ways to type ș and ț.
pub fn as_spoken(speech: Str) -> Text {
  spaced = speech.words().list().join(" ")
  spaced.replace("ş", "ș").replace("ţ", "ț").replace("Ş", "Ș").replace("Ţ", "Ț")
}
