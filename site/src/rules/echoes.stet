// The search behind repeated blocks, over a plain list of phrases.

// From `start`, this many phrases repeat those from `original`.
pub data Echo { original: Size, start: Size, count: Size }

pub spec fn agree(phrases: [Text], original: Int, start: Int, count: Int) -> Bool {
  0 <= original <= start
    and start + count <= phrases.size
    and every offset in 0..count { phrases[original + offset] == phrases[start + offset] }
}

pub spec fn is_echo(phrases: [Text], echo: Echo) -> Bool {
  echo.count >= 3
    and echo.original + 3 <= echo.start
    and agree(phrases, echo.original, echo.start, echo.count)
    and not agree(phrases, echo.original, echo.start, echo.count + 1)
    and every earlier in 0..echo.original { not agree(phrases, earlier, echo.start, 3) }
}

pub spec fn misses_none(phrases: [Text], found: [Echo], end: Int) -> Bool {
  every start in 0..end {
    every original in 0..=start - 3 {
      if agree(phrases, original, start, 3) {
        any echo in found { echo.start <= start < echo.start + echo.count }
      }
    }
  }
}

pub fn find_echoes(phrases: [Text]) -> List<Echo> {
  claim every echo in result { is_echo(phrases, echo) }
  claim misses_none(phrases, result, phrases.size)
  claim every later in 0..result.size {
    every earlier in 0..later {
      result[earlier].start + result[earlier].count <= result[later].start
    }
  }

  originals = first_hearings(phrases)
  var found = List<Echo>(), end = 0
  for start, original in originals {
    // A repeat that begins before `end` lies in the last echo, so skipping it misses nothing.
    invariant misses_none(phrases, found, start)
    invariant end == if found.last() is some(last) { last.start + last.count } else { 0 }
    invariant every echo in found { echo.start < start and echo.start + echo.count <= end }

    if start < end or original + 3 > start { continue }
    count = common_length(phrases, original, start)
    end = start + count
    found.push(Echo { original, start, count })
  }

  found
}

// For each three phrases in a row, where those three first came.
fn first_hearings(phrases: [Text]) -> List<Size> {
  claim result.size == max(phrases.size - 2, 0)
  claim every start, original in result {
    agree(phrases, original, start, 3)
      and every earlier in 0..original { not agree(phrases, earlier, start, 3) }
  }

  var first_heard = Map<(Text, Text, Text), Size>(), originals = List<Size>()
  for start in 0..phrases.size - 2 {
    invariant originals.size == start
    invariant every done in 0..start {
      first_heard.get(opening(phrases, done)) == originals[done] and originals[done] <= done
    }

    invariant every three, original in first_heard {
      original < start and opening(phrases, original) == three
    }

    originals.push(first_heard.get_or_insert(opening(phrases, start), start))
  }

  originals
}

fn opening(phrases: [Text], start: Size) -> (Text, Text, Text) {
  require start + 3 <= phrases.size

  (phrases[start], phrases[start + 1], phrases[start + 2])
}

fn common_length(phrases: [Text], original: Size, start: Size) -> Size {
  require original <= start <= phrases.size
  claim agree(phrases, original, start, result) and not agree(phrases, original, start, result + 1)

  for offset in 0..phrases.size - start {
    if phrases[original + offset] != phrases[start + offset] { return offset }
  }

  phrases.size - start
}
