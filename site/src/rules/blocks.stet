// Repeated blocks: three or more announcements that were heard before in the same order.
import ./echoes { Echo, agree, find_echoes, is_echo }
import ./repeats { as_spoken, sound_alike }
import ./session { Step }

// The fields are step numbers, from 0, apart from the count of announcements.
pub data Block { first: Size, last: Size, announcements: Size, original: Size }

// The steps at which something was heard. The definitions below count along this list, so a silent
// step doesn't break a block.
spec fn heard_steps(heard_ms: [Size]) -> [Int] {
  opaque

  range_list(0, heard_ms.size).filter(at => heard_ms[at] > 0)
}

// The announcements from `start` on sound like those from `original` on, for this many.
spec fn follows(steps: [Step], heard: [Int], original: Int, start: Int, count: Int) -> Bool {
  0 <= original <= start and start + count <= heard.size and every offset in 0..count {
    sound_alike(steps, heard[original + offset], heard[start + offset])
  }
}

// The block's first three announcements were first heard from `original`, and all before it began.
// It goes on for as long as it follows that hearing.
spec fn is_block_at(steps: [Step], heard: [Int], block: Block, original: Int, start: Int) -> Bool {
  count = block.announcements
  count >= 3
    and original + 3 <= start
    and follows(steps, heard, original, start, count)
    and not follows(steps, heard, original, start, count + 1)
    and (every earlier in 0..original { not follows(steps, heard, earlier, start, 3) })
    and block.original == heard[original]
    and block.first == heard[start]
    and block.last == heard[start + count - 1]
}

pub spec fn is_block(steps: [Step], heard_ms: [Size], block: Block) -> Bool {
  opaque

  heard = heard_steps(heard_ms)
  block.original < block.first < block.last < steps.size and any start in 0..heard.size {
    any original in 0..start { is_block_at(steps, heard, block, original, start) }
  }
}

// The step begins three announcements that had all been heard, in that order, before it.
pub spec fn begins_repeat(steps: [Step], heard_ms: [Size], step: Int) -> Bool {
  heard = heard_steps(heard_ms)
  any start in 0..heard.size {
    heard[start] == step
      and any original in 0..=start - 3 { follows(steps, heard, original, start, 3) }
  }
}

pub fn find_blocks(steps: [Step], heard_ms: [Size]) -> List<Block> {
  require heard_ms.size == steps.size
  claim every block in result { is_block(steps, heard_ms, block) }
  claim every step in 0..steps.size {
    if begins_repeat(steps, heard_ms, step) {
      any block in result { block.first <= step <= block.last }
    }
  }

  claim every later in 0..result.size {
    every earlier in 0..later { result[earlier].last < result[later].first }
  }

  audible = audible_steps(heard_ms)
  phrases = audible.map(at => as_spoken(steps[at].speech))
  echoes = find_echoes(phrases)
  blocks = echoes.map(echo => Block {
    first: audible[echo.start],
    last: audible[echo.start + echo.count - 1],
    announcements: echo.count,
    original: audible[echo.original],
  })

  spec heard = heard_steps(heard_ms)
  prove every at, echo in echoes { is_block(steps, heard_ms, blocks[at]) } by {
    echo_is_block(steps, heard_ms, phrases, echo, blocks[at])
  }

  prove every start in 0..heard.size {
    every original in 0..=start - 3 {
      if follows(steps, heard, original, start, 3) {
        any block in blocks { block.first <= heard[start] <= block.last }
      }
    }
  } by {
    follows_is_agree(steps, heard, phrases, original, start, 3)
    prove every at, echo in echoes {
      if echo.start <= start < echo.start + echo.count {
        blocks[at].first <= heard[start] <= blocks[at].last
      }
    }
  }

  blocks
}

fn audible_steps(heard_ms: [Size]) -> List<Int> {
  claim result == heard_steps(heard_ms)
  claim every at in result { 0 <= at < heard_ms.size }
  claim every later in 0..result.size {
    every earlier in 0..later { result[earlier] < result[later] }
  }

  var audible = List<Int>()
  for at, ms in heard_ms {
    invariant audible == range_list(0, at).filter(done => heard_ms[done] > 0)

    if ms > 0 { audible.push(at) }
  }

  audible
}

spec fn are_phrases(steps: [Step], heard: [Int], phrases: [Text]) -> Bool {
  phrases.size == heard.size and every at, step in heard {
    0 <= step < steps.size and phrases[at] == as_spoken(steps[step].speech)
  }
}

proof fn follows_is_agree(
  steps: [Step],
  heard: [Int],
  phrases: [Text],
  original: Int,
  start: Int,
  count: Int,
) {
  require are_phrases(steps, heard, phrases)
  claim follows(steps, heard, original, start, count) == agree(phrases, original, start, count)
}

proof fn echo_is_block(steps: [Step], heard_ms: [Size], phrases: [Text], echo: Echo, block: Block) {
  spec heard = heard_steps(heard_ms)

  require are_phrases(steps, heard, phrases) and is_echo(phrases, echo)
  require block.announcements == echo.count and block.original == heard[echo.original]
  require block.first == heard[echo.start] and block.last == heard[echo.start + echo.count - 1]
  require block.original < block.first < block.last < steps.size

  claim is_block(steps, heard_ms, block)

  prove every earlier in 0..echo.original { not follows(steps, heard, earlier, echo.start, 3) } by {
    follows_is_agree(steps, heard, phrases, earlier, echo.start, 3)
  }

  prove is_block_at(steps, heard, block, echo.original, echo.start)
}
