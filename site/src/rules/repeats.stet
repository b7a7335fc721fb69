// Speech that the listener had already heard.
import ./session { Step }

const shortest_block = 3

// Announcements that were heard before in the same order. The fields are step numbers, from 0.
pub data Block { first: Size, last: Size, announcements: Size, original: Size }

// Words that were cut off the first time are new the second time, so a repeat is just as long as
// the most that this hearing shares with an earlier one.
pub spec fn is_repeat(steps: [Step], heard_ms: [Size], at: Int, ms: Int) -> Bool {
  0 <= at < min(steps.size, heard_ms.size)
    and ms <= heard_ms[at]
    and (every earlier in 0..at {
      if sound_alike(steps, earlier, at) { min(heard_ms[earlier], heard_ms[at]) <= ms }
    })
    and (ms == 0
      or any earlier in 0..at { sound_alike(steps, earlier, at) and ms <= heard_ms[earlier] })
}

spec fn sound_alike(steps: [Step], one: Int, other: Int) -> Bool {
  0 <= one < steps.size
    and 0 <= other < steps.size
    and as_spoken(steps[one].speech) == as_spoken(steps[other].speech)
}

// For each step, how much of what was heard had been heard before.
pub fn repeated_ms(steps: [Step], heard_ms: [Size]) -> List<Size> {
  require heard_ms.size == steps.size
  claim result.size == steps.size
  claim every at in 0..steps.size { result[at] <= heard_ms[at] }
  claim every at in 0..steps.size { is_repeat(steps, heard_ms, at, result[at]) }

  var longest = Map<Text, Size>(), repeated = List<Size>()
  for at, step in steps {
    invariant repeated.size == at
    invariant every done in 0..at { is_repeat(steps, heard_ms, done, repeated[done]) }
    invariant every done in 0..at {
      longest.get(as_spoken(steps[done].speech)) is some(ms) and heard_ms[done] <= ms
    }

    invariant every phrase, ms in longest {
      any done in 0..at {
        as_spoken(steps[done].speech) == phrase and heard_ms[done] == ms
      }
    }

    edit before = longest.get_or_insert(as_spoken(step.speech), 0)
    repeated.push(min(before, heard_ms[at]))
    before = max(before, heard_ms[at])
  }

  repeated
}

pub fn find_blocks(steps: [Step], heard_ms: [Size]) -> List<Block> {
  audible = List.filled_by(steps.size, at => at).filter(at => heard_ms[at] > 0)
  phrases = audible.map(at => as_spoken(steps[at].speech))
  var first_heard = Map<Text, Int>(), blocks = List<Block>(), end = 0
  for start in 0..=phrases.size - shortest_block {
    opening = phrases[start..start + shortest_block].join("\n")
    original = first_heard.get_or_insert(opening, start)
    if start < end or original + shortest_block > start { continue }

    count = common_length(phrases[original..], phrases[start..])
    end = start + count
    blocks.push(Block {
      first: audible[start],
      last: audible[end - 1],
      announcements: count,
      original: audible[original],
    })
  }

  blocks
}

fn common_length(earlier: [Text], later: [Text]) -> Size {
  for at, phrase in later {
    if earlier[at] != phrase { return at }
  }

  later.size
}

// Spacing can't be heard, and nor can Romanian's two ways to type ș and ț.
fn as_spoken(speech: Str) -> Text {
  spaced = speech.words().list().join(" ")
  spaced.replace("ş", "ș").replace("ţ", "ț").replace("Ş", "Ș").replace("Ţ", "Ț")
}
