// Orders versions by Debian's rules, under which 3.0.9 < 3.0.10 and 2.0~rc1 < 2.0 < 2.0-1 < 1:0.1.

const digits = ascii_set("0123456789")

pub fn is_newer(version: Str, other: Str) -> Bool { compare(version, other) > 0 }

fn compare(a: [u8], b: [u8]) -> Int {
  (left, right) = (parts(a), parts(b))
  for index in 0..3 {
    order = compare_part(left[index], right[index])
    if order != 0 { return order }
  }

  0
}

// Splits EPOCH:UPSTREAM-REVISION, of which the first and the last may be missing.
fn parts(version: [u8]) -> [[u8]; 3] {
  (epoch, rest) = match version.cut(':') {
    (before, some(after)) => (before, after)
    (whole, none) => (whole[..0], whole)
  }

  (upstream, revision) = rest.cut_last('-')
  [epoch, upstream, revision else []]
}

// A part alternates between text and numbers.
fn compare_part(a: [u8], b: [u8]) -> Int {
  var at_a = 0, at_b = 0
  while at_a < a.size or at_b < b.size {
    left = next_piece(a, edit at_a)
    right = next_piece(b, edit at_b)
    if left != right {
      return if left < right { -1 } else { 1 }
    }
  }

  0
}

// Reads some text and the number after it, as a key to order by. A number may be of any length, so
// it's ordered by its count of digits, and then by the digits.
fn next_piece(part: [u8], edit at: Int) -> (List<Int>, Int, List<u8>) {
  require 0 <= at <= part.size
  claim 0 <= at <= part.size

  text_end = at + (part[at..].find_in(digits) else part.size - at)
  ranks = part[at..text_end].map(byte => rank(byte)) + [end_rank]
  number_start = part.skip(text_end, "0")
  at = part.skip(number_start, digits)
  (ranks, at - number_start, copy part[number_start..at])
}

const end_rank = 0

// A tilde comes even before the end of the text, and letters come before other signs.
fn rank(byte: u8) -> Int {
  if byte == '~' { end_rank - 1 } else if byte.is_letter() { Int(byte) } else { Int(byte) + 256 }
}
