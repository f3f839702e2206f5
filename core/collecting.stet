// Collects names in any order, and packs them into a table of stems and their endings.

import sorted/numbers

import ./contents { has_sound_sets }
import ./endings { DigitCount, Ending, code_of, power_of_ten }
import ./folding { fold }
import ./piles { Page, Pile, Piles }
import ./plain_names
import ./runs { Run }
import ./sets
import ./stems { Section, StemTable }
import ./surely_barred { SurelyBarred }
import ./tails { Tails }
import ./words

// A name is only copied as it's added. When every lane has a batch, they're all folded at once, on
// several cores.
pub type Collector { lanes: List<Lane> = [Lane {}], current: Size = 0 }

// Each name in a batch is a byte for its size, and then its bytes.
type Lane { batch: List<u8> = [], used: Size = 0, piles: Piles = Piles() }

const lane_count = 8
const batch_size = 128 * 1024

// A batch has this much room after any name's start.
const slack = 1 + plain_names.max_size

pub fn Collector.new() -> Collector { Collector {} }

pub simd fn Collector.add(edit self, name: Str) {
  edit lane = @lanes[@current]
  if name.size > plain_names.max_size {
    add_any(edit lane.piles, name)
    return
  }

  if lane.batch.size - lane.used < slack { lane.batch.grow_by(lane.batch.size + slack, 0) }
  lane.batch.prefetch(lane.used + 256)
  edit record = lane.batch[lane.used..lane.used + slack]
  record[0] = u8(name.size)
  plain_names.each_word(name, (at, word) => record.store_le64(1 + at, word))
  lane.used += 1 + name.size
  if lane.used >= batch_size { @next_lane() }
}

fn Collector.next_lane(edit self) {
  @current = (@current + 1) % lane_count
  if @current == @lanes.size { @lanes.push(Lane {}) }
  if @current == 0 { @fold_batches() }
}

fn Collector.fold_batches(edit self) { @lanes.parallel_each((_, edit lane) => lane.fold_batch()) }

simd fn Lane.fold_batch(edit self) {
  var at = 0
  while at < @used {
    name = @batch[at + 1..at + 1 + @batch[at]]
    if plain_names.read(name) is some(plain) {
      @piles.add_plain(plain)
    } else {
      add_any(edit @piles, name.utf8() else panic("a batch has whole names"))
    }

    at += 1 + name.size
  }

  @used = 0
}

fn add_any(edit to: Piles, name: Str) {
  folded = fold(name)
  (stem, ending) = endings.split(folded)
  to.add(stem, ending)
}

// A name with a barred ending is left out, since it's refused whether or not it's taken. But the
// table has the endings in any gap between two names that's wholly barred (`close_gap`).
pub fn Collector.finish(take self, surely_barred: SurelyBarred) -> StemTable {
  claim has_sound_sets(result)

  var collector = self, all_piles = List<Piles>(), jobs = List<Job>()
  collector.fold_batches()
  for lane in take collector.lanes { all_piles.push(lane.piles) }
  for pile in take piles.merge(all_piles) { jobs.push(Job { pile }) }
  jobs.parallel_each((_, edit job) => {
    job.section =
      pack(job.pile.prefix, group_by_stem(job.pile.pages.take(), surely_barred), surely_barred)
  })

  var sections = List<Section>()
  for job in take jobs { sections.push(job.section) }
  stems.join(sections, sets.are_valid)
}

// A pile's pages are freed as they're read.
type Job { pile: Pile, section: Section = stems.Writer().finish() }

// What `code_of` makes of an ending.
type Code = Int where it > 0

// Each group has some of one stem's endings. Most have only one, which needs no list.
type Groups { tails: Tails = Tails(), endings: List<Endings> = [], lists: List<List<Int>> = [] }
type Endings = one(Code) | listed(Size)

simd fn pack(prefix: u16, take groups: Groups, surely_barred: SurelyBarred) -> Section {
  Groups { tails, endings: all_endings, lists: all_lists } = take groups
  var lists = all_lists, writer = stems.Writer()
  var stem = List<u8>(), value = List<u8>(), codes = List<Int>(), scratch = List<Run>()
  stem.extend(prefix.be_bytes().cut(0).0)
  prefix_size = stem.size

  order = tails.sorted()
  for at, ranked in order {
    // The groups are scattered now, so it pays to fetch them well ahead.
    if order.get(at + 16) is some(later) {
      tails.prefetch_start(Int(later / 2))
      all_endings.prefetch(Int(later / 2))
      tails.prefetch_bytes(Int(order[at + 8] / 2))
    }

    group = Int(ranked / 2)
    match all_endings[group] {
      :one(code) => codes.push(code)
      :listed(list) => codes.append(lists[list].take())
    }

    if ranked % 2 == 1 { continue }
    if codes.size > 1 { numbers.sort_ints(edit codes) }
    put_sets(edit value, codes, surely_barred, edit scratch)
    stem.extend(tails.get(group))

    // allow(slow-guard): it only compares the stem with the one before it.
    writer.add(stem, value)
    stem.truncate(prefix_size)
    value.clear()
    codes.clear()
  }

  writer.finish()
}

// The group that a tail was last put in. A tail that's too long for the two words has a hash in
// them.
type Recent { low: u64 = 0, high: u64 = 0, group: Int = -1, list: Int = -1 }

const max_recent_bits = 13

// Gathers the endings of each stem that comes again while it's still remembered. So a popular stem
// has few groups, and any stem may have several.
simd fn group_by_stem(take pages: List<Page>, surely_barred: SurelyBarred) -> Groups {
  bits = u64(pages.sum(page => page.used) / 16).bit_width().clamp(1, max_recent_bits)
  var groups = Groups {}, recents = List.filled(1 << bits, Recent {})
  for page in take pages {
    var at = 0
    while at < page.used {
      (tail, ending) = page.read(edit at)
      if surely_barred.bars(ending) { continue }
      code = code_of(ending.digits, ending.number)

      // With its top bit set, a hash can't be taken for the words of a short tail.
      is_long = tail.bytes.size >= 16
      high = if is_long {
        words.mix_bytes(tail.high, tail.bytes[16..]) | (1 << 63)
      } else {
        tail.high
      }

      edit recent = recents[Int(words.mix(tail.low, high) >> (64 - bits))]
      if ((recent.low ^ tail.low) | (recent.high ^ high)) != 0
          or recent.group < 0
          or (is_long and groups.tails.get(recent.group) != tail.bytes) {
        recent = Recent { low: tail.low, high, group: groups.endings.size }
        groups.tails.push(tail)
        groups.endings.push(:one(code))
      } else if recent.list >= 0 {
        groups.lists[recent.list].push(code)
      } else {
        :one(first) = groups.endings[recent.group] else panic("a group with no list has one ending")
        recent.list = groups.lists.size
        groups.endings[recent.group] = :listed(groups.lists.size)
        groups.lists.push([first, code])
      }
    }
  }

  groups
}

// Appends a set for each length of ending that one stem's sorted codes have. This is
// `repacking.sets_of` for single endings that are in order and aren't barred, so it needn't sort or
// trim them, or allocate for each stem.
inline fn put_sets(
  edit out: List<u8>,
  codes: [Int],
  surely_barred: SurelyBarred,
  edit scratch: List<Run>,
) {
  var at = 0
  while at < codes.size {
    digits = DigitCount(u64(codes[at]).ilog10())
    zero = power_of_ten(digits)
    var run = Run { first: codes[at] - zero, last: codes[at] - zero }
    at += 1
    while at < codes.size and codes[at] < 2 * zero {
      number = codes[at] - zero
      next = Run { first: number, last: number }
      if not surely_barred.close_gap(digits, edit run, next) {
        scratch.push(run)
        run = next
      }

      at += 1
    }

    scratch.push(run)
    sets.put(edit out, digits, scratch)
    scratch.clear()
  }
}
