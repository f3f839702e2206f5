// Sorts names into piles as they come, by the first two bytes of their stems. Each pile can then be
// put in order by itself, on any core and mostly within its cache.
//
// A name is kept as a record:
//
//   1 byte    its ending's count of digits
//   1 byte    the size of its tail, which is its stem without the first two bytes. If that's 255, the
//             size is in the next 8 bytes
//   bytes     the tail
//   bytes     its ending's number, as an item of a set (sets.stet)

import ./endings { Ending }
import ./plain_names { PlainName }
import ./sets
import ./words { byte_masks }

const prefix_size = 2
const long_tail = 255

// A page has this much room after any record's start, so whole words can be stored and loaded.
const slack = 48

// Pages double up to this size, so a large pile is never copied and a small one stays small. With
// smaller pages, giving each back to the system took seconds on a busy machine.
const page_size = 64 * 1024

// A stem's first byte leads to a row of 256 more slots, where its second leads to a pile's number
// plus 1. A slot is 0 until it's needed.
pub type Piles { slots: List<u32> = List.filled(256, 0), piles: List<OpenPile> = [] }

type OpenPile { prefix: u16, page: Page = Page {}, full_pages: List<Page> = [] }

pub data Pile { prefix: u16, pages: List<Page> }

pub type Page { bytes: List<u8> = [], pub readonly used: Size = 0 }

// A stem's first two bytes, in the same order as stems. No folded name has a zero byte, so a zero
// can stand for a byte that a short stem lacks.
pub fn prefix_of(stem: [u8]) -> u16 { u16.wrap(stem.load_le64_padded()).swap_bytes() }

pub fn Piles.new() -> Piles { Piles {} }

// The record's header takes the place of the stem's first two bytes.
pub inline fn Piles.add_plain(edit self, name: PlainName) {
  edit page = @piles[@pile_for(name.stem[0], name.stem[1])].page_with_room(slack)
  page.bytes.prefetch(page.used + 128)
  edit record = page.bytes[page.used..page.used + slack]
  tail_end = max(name.stem_size, prefix_size)
  record[..plain_names.max_size].copy_from(name.stem)
  record.store_le16(0, u16(name.ending.digits + 256 * (tail_end - prefix_size)))
  record.store_le64(tail_end, u64(name.ending.number))
  page.used += tail_end + sets.item_size(name.ending.digits)
}

pub fn Piles.add(edit self, stem: [u8], ending: Ending) {
  [first, second] = prefix_of(stem).be_bytes()
  tail = stem[min(stem.size, prefix_size)..]
  edit page = @piles[@pile_for(first, second)].page_with_room(tail.size + slack)
  edit record = page.bytes[page.used..]
  record[0] = u8(ending.digits)
  record[1] = u8(min(tail.size, long_tail))
  record.store_le64(2, u64(tail.size))
  tail_start = if tail.size < long_tail { 2 } else { 10 }
  record[tail_start..tail_start + tail.size].copy_from(tail)
  record.store_le64(tail_start + tail.size, u64(ending.number))
  page.used += tail_start + tail.size + sets.item_size(ending.digits)
}

inline fn Piles.pile_for(edit self, first: u8, second: u8) -> Int {
  if @slots[first] == 0 or @slots[@slots[first] + second] == 0 { @add_pile(first, second) }
  Int(@slots[@slots[first] + second]) - 1
}

fn Piles.add_pile(edit self, first: u8, second: u8) {
  if @slots[first] == 0 {
    @slots[first] = u32(@slots.size)
    @slots.grow_by(256, 0)
  }

  @piles.push(OpenPile { prefix: prefix_of([first, second]) })
  @slots[@slots[first] + second] = u32(@piles.size)
}

inline fn OpenPile.page_with_room(edit self, room: Size) -> edit Page {
  if @page.bytes.size - @page.used < room { @turn_page(room) }
  @page
}

fn OpenPile.turn_page(edit self, room: Size) {
  size = max(min(2 * @page.bytes.size, page_size), 2 * room)
  full = replace(edit @page, Page { bytes: List.filled(size, 0) })
  if full.used > 0 { @full_pages.push(full) }
}

// Returns one pile for each prefix, in order.
pub fn merge(take all: List<Piles>) -> List<Pile> {
  var opened = List<OpenPile>(), merged = List<Pile>()
  for piles in take all { opened.append(piles.piles) }
  for open in take opened.sorted_by(open => open.prefix) {
    OpenPile { prefix, page, full_pages } = take open
    if merged.last()?.prefix != prefix { merged.push(Pile { prefix, pages: [] }) }
    edit pages = merged[merged.size - 1].pages
    pages.append(full_pages)
    pages.push(page)
  }

  merged
}

// A record's tail, and its first 16 bytes as two words, with zeros for any that it lacks.
pub data Tail { bytes: [u8], low: u64, high: u64 }

// Reads the record at a position, and moves past it.
pub inline fn Page.read(self, edit at: Int) -> (Tail, Ending) {
  from self

  @bytes.prefetch(at + 512)
  record = @bytes[at..]
  digits = endings.DigitCount(record[0])
  var start = 2, size = Int(record[1])
  if size == long_tail { (start, size) = (10, Int(record.load_le64(2))) }

  tail = Tail {
    bytes: record[start..start + size],
    low: record.load_le64(start) & byte_masks[min(size, 8)],
    high: record.load_le64(start + 8) & byte_masks[(size - 8).clamp(0, 8)],
  }

  number = record.load_le64(start + size) & byte_masks[sets.item_size(digits)]
  at += start + size + sets.item_size(digits)
  (tail, Ending { digits, number: Int(number) })
}
