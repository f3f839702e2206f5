// Keeps a pile's tails end to end, and sorts them a few bytes at a time as plain numbers.

import sorted/numbers

import ./piles { Tail }
import ./words { byte_masks, low_bits }

pub type Tails { bytes: List<u8> = [], starts: List<Size> = [0] }

pub fn Tails.new() -> Tails { Tails {} }

pub inline fn Tails.count(self) -> Size { @starts.size - 1 }

pub inline fn Tails.get(self, index: Int) -> [u8] { @bytes[@starts[index]..@starts[index + 1]] }

pub inline fn Tails.push(edit self, tail: Tail) {
  end = @bytes.size + tail.bytes.size
  @bytes.put_le64(tail.low)
  @bytes.put_le64(tail.high)
  if tail.bytes.size > 16 { @bytes.extend(tail.bytes[16..]) }
  @bytes.truncate(end)
  @starts.push(end)
}

// A tail's index times two, plus one if the next in order is the same tail.
pub type Ranked = u64

// These tails are in order by their first `depth` bytes, which are the same.
type Tie { start: Size, end: Size, depth: Size }

// Returns the tails in order. None may have a zero byte.
pub simd fn Tails.sorted(self) -> List<Ranked> {
  // While it's sorted, an item has an index in its low bits, and some of the tail's bytes above.
  index_bits = u64(@count()).bit_width().round_up(8).clamp(8, 56)
  step = 8 - index_bits / 8
  var items = List.filled_by(@count(), index => u64(index))
  var ties: List<Tie> = [Tie { start: 0, end: items.size, depth: 0 }]
  while ties.pop() is some(tie) {
    edit tied = items[tie.start..tie.end]
    for edit item in tied {
      index = Int(item & low_bits(index_bits))
      start = @starts[index] + tie.depth
      size = min(@starts[index + 1] - start, step)
      item = (@bytes[start..].load_le64_padded() & byte_masks[size]).swap_bytes() | u64(index)
    }

    if tied.size > 8 { numbers.sort_u64s(edit tied) } else { tied.sort() }

    var start = 0
    while start < tied.size {
      key = tied[start] >> index_bits
      var end = start + 1
      while end < tied.size and tied[end] >> index_bits == key { end += 1 }
      if end - start > 1 and (key & 0xff) != 0 {
        ties.push(Tie { start: tie.start + start, end: tie.start + end, depth: tie.depth + step })
      } else {
        for at in start..end {
          tied[at] = 2 * (tied[at] & low_bits(index_bits)) + u64(Int(at + 1 < end))
        }
      }

      start = end
    }
  }

  items
}

pub inline fn Tails.prefetch_start(self, index: Int) { @starts.prefetch(index) }

pub inline fn Tails.prefetch_bytes(self, index: Int) { @bytes.prefetch(@starts[index]) }
