// Speech that the listener had already heard.
import unicode
import ./session { Step }

// Words that were cut off the first time are new the second time, so a repeat is just as long as
// the most that this hearing shares with an earlier one.
pub spec fn is_repeat(steps: [Step], heard_ms: [Size], at: Int, ms: Int) -> Bool {
  0 <= at < min(steps.size, heard_ms.size)
    and ms <= heard_ms[at]
    and (every earlier in 0..at {
      if sound_alike(steps, earlier, at) {
        min(known_ms(steps, heard_ms, earlier, at), heard_ms[at]) <= ms
      }
    })
    and (ms == 0 or any earlier in 0..at {
      sound_alike(steps, earlier, at) and ms <= known_ms(steps, heard_ms, earlier, at)
    })
}

// How long the step `at` takes to say as large a part of its words as the earlier one got through.
spec fn known_ms(steps: [Step], heard_ms: [Size], earlier: Int, at: Int) -> Int {
  if 0 <= earlier < min(steps.size, heard_ms.size)
      and 0 <= at < steps.size
      and steps[earlier].length_ms > 0 {
    heard_ms[earlier] * steps[at].length_ms / steps[earlier].length_ms
  } else {
    0
  }
}

pub spec fn sound_alike(steps: [Step], one: Int, other: Int) -> Bool {
  0 <= one < steps.size
    and 0 <= other < steps.size
    and as_spoken(steps[one].speech) == as_spoken(steps[other].speech)
}

// For each step, how much of what was heard had been heard before.
pub fn repeated_ms(steps: [Step], heard_ms: [Size]) -> List<Size> {
  require heard_ms.size == steps.size
  claim result.size == steps.size
  claim every at in 0..steps.size { result[at] <= heard_ms[at] }
  claim every at in 0..steps.size { is_repeat(steps, heard_ms, at, result[at]) }

  // For each phrase, the step that got furthest through it.
  var furthest = Map<Text, Size>(), repeated = List<Size>()
  for at, step in steps {
    invariant repeated.size == at
    invariant every done in 0..at { is_repeat(steps, heard_ms, done, repeated[done]) }
    invariant every done in 0..at {
      if steps[done].length_ms > 0 {
        furthest.get(as_spoken(steps[done].speech)) is some(best)
          and gets_no_further(steps, heard_ms, done, best)
      }
    }

    invariant every phrase, best in furthest {
      best < at and as_spoken(steps[best].speech) == phrase and steps[best].length_ms > 0
    }

    if step.length_ms == 0 {
      repeated.push(0)
      continue
    }

    phrase = as_spoken(step.speech)
    best = furthest.get(phrase) else {
      furthest[phrase] = at
      repeated.push(0)
      continue
    }

    known = heard_ms[best] * step.length_ms / steps[best].length_ms
    proof one_gets_further(steps, heard_ms, best, at)
    repeated.push(min(known, heard_ms[at]))
    if known < heard_ms[at] { furthest[phrase] = at }
  }

  repeated
}

// At any pace, one hearing covers no more of the words than the other.
spec fn gets_no_further(steps: [Step], heard_ms: [Size], one: Int, other: Int) -> Bool {
  every at in 0..steps.size {
    known_ms(steps, heard_ms, one, at) <= known_ms(steps, heard_ms, other, at)
  }
}

proof fn one_gets_further(steps: [Step], heard_ms: [Size], best: Size, at: Size) {
  require best < at < steps.size == heard_ms.size
  require steps[best].length_ms > 0 and steps[at].length_ms > 0
  claim if known_ms(steps, heard_ms, best, at) < heard_ms[at] {
    gets_no_further(steps, heard_ms, best, at)
  } else {
    gets_no_further(steps, heard_ms, at, best)
  }

  (before, now) = (steps[best].length_ms, steps[at].length_ms)
  is_further = known_ms(steps, heard_ms, best, at) < heard_ms[at]
  prove every step in steps {
    (from_best, from_at) =
      (heard_ms[best] * step.length_ms / before, heard_ms[at] * step.length_ms / now)
    if is_further { from_best <= from_at } else { from_at <= from_best }
  } by {
    shares_keep_order(heard_ms[best], before, heard_ms[at], now, step.length_ms)
    shares_keep_order(heard_ms[at], now, heard_ms[best], before, step.length_ms)
  }
}

// The smaller of two fractions is no larger a share of any length, when both are rounded down.
proof fn shares_keep_order(part: Int, whole: Int, other_part: Int, other_whole: Int, length: Int) {
  require part >= 0 and other_part >= 0 and length >= 0 and whole > 0 and other_whole > 0
  claim if part * other_whole <= other_part * whole {
    part * length / whole <= other_part * length / other_whole
  }

  if part * other_whole > other_part * whole { return }

  share = part * length / whole

  // Multiply through by both wholes.
  proof mul_monotonic(share * whole, part * length, other_whole)

  // Swap one fraction for the other.
  proof mul_monotonic(part * other_whole, other_part * whole, length)

  // Divide back by the first whole.
  proof scaling_keeps_order(share * other_whole, other_part * length, whole)

  // Divide back by the second.
  proof quotient_bound(other_part * length, other_whole, share)
}

// Nobody hears spacing, how an accent is stored, or which of Romanian's two ș and ț was typed.
pub fn as_spoken(speech: Str) -> Text {
  spaced = unicode.words(unicode.nfc(speech)).join(" ")
  spaced.replace("ş", "ș").replace("ţ", "ț").replace("Ş", "Ș").replace("Ţ", "Ț")
}
