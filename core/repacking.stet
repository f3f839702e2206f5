// Packs a table's names again, into the very bytes that the builder would give them.

import ./contents { has_sound_sets }
import ./endings { DigitCount, Ending }
import ./piles
import ./runs { Run }
import ./sets
import ./stems { Section, StemTable }
import ./surely_barred { SurelyBarred }

// Puts a name in a table, or takes it out.
pub data Change { stem: [u8], ending: Ending, is_held: Bool }

// Returns the table with these changes, of which no two are to one name. Every stem is packed
// again, since a version 2 file that version 3 saved again can have sets that the builder wouldn't
// write.
pub fn with_changes(table: StemTable, changes: [Change], surely_barred: SurelyBarred) -> StemTable {
  in_order = changes.sorted_by(change => (change.stem, change.ending.digits, change.ending.number))
  by_stem = in_order.chunks_by(change => change.stem)
  var writer = TableWriter(), done = 0
  table.each_entry((stem, value) => {
    while by_stem.get(done) is some(of_stem) and of_stem[0].stem.less(stem) {
      add_changed(edit writer, of_stem[0].stem, [], of_stem, surely_barred)
      done += 1
    }

    if by_stem.get(done) is some(of_stem) and of_stem[0].stem == stem {
      add_changed(edit writer, stem, value, of_stem, surely_barred)
      done += 1
    } else {
      add_changed(edit writer, stem, value, [], surely_barred)
    }
  })

  for of_stem in by_stem[done..] {
    add_changed(edit writer, of_stem[0].stem, [], of_stem, surely_barred)
  }

  writer.finish()
}

// Cuts each changed ending out of a stem's runs, and puts back those that are held. The changes
// have to be in order.
fn add_changed(
  edit writer: TableWriter,
  stem: [u8],
  value: [u8],
  changes: [Change],
  surely_barred: SurelyBarred,
) {
  var stretches = List<Stretch>(), done = 0
  for set in sets.all_in(value) {
    digits = set.digits
    for run in set.runs() {
      var first = run.first
      while changes.get(done)?.ending is some(cut)
          and (cut.digits, cut.number) <= (digits, run.last) {
        done += 1
        if cut.digits < digits or cut.number < first { continue }
        if first < cut.number {
          stretches.push(Stretch { digits, run: Run { first, last: cut.number - 1 } })
        }

        first = cut.number + 1
      }

      if first <= run.last {
        stretches.push(Stretch { digits, run: Run { ..run, first } })
      }
    }
  }

  for Change { ending: Ending { digits, number }, is_held, .. } in changes {
    if is_held {
      stretches.push(Stretch { digits, run: Run { first: number, last: number } })
    }
  }

  packed = sets_of(stretches, surely_barred)
  if not packed.is_empty() { writer.add(stem, packed) }
}

// Some of a stem's endings of one length.
pub data Stretch { digits: DigitCount, run: Run }

// Returns the sets that have these endings, which may overlap and be in any order. As in a new
// table, a barred ending is there only if it's in a wholly barred gap between two names.
pub fn sets_of(stretches: [Stretch], surely_barred: SurelyBarred) -> List<u8> {
  in_order = stretches.sorted_by(stretch => (stretch.digits, stretch.run.first))
  var value = List<u8>()
  for of_length in in_order.chunks_by(stretch => stretch.digits) {
    digits = of_length[0].digits
    var runs = List<Run>()
    for stretch in of_length {
      run = without_barred_ends(stretch, surely_barred) else continue
      if edit runs.last() is some(previous)
          and surely_barred.close_gap(digits, edit previous, run) {
        continue
      }

      runs.push(run)
    }

    if not runs.is_empty() { sets.put(edit value, digits, runs) }
  }

  value
}

// Returns none if every ending is barred.
fn without_barred_ends(stretch: Stretch, surely_barred: SurelyBarred) -> Run? {
  digits = stretch.digits
  var first = stretch.run.first, last = stretch.run.last
  while surely_barred.block_around(Ending { digits, number: first }) is some(block) {
    if block.last >= last { return none }
    first = block.last + 1
  }

  while surely_barred.block_around(Ending { digits, number: last }) is some(block) {
    last = block.first - 1
  }

  Run { first, last }
}

// Starts a section for each new prefix, as the builder does for each pile.
pub type TableWriter {
  sections: List<Section> = [],
  writer: stems.Writer = stems.Writer(),
  prefix: u16 = 0,
}

pub fn TableWriter.new() -> TableWriter { TableWriter {} }

// The stems have to come in order.
pub fn TableWriter.add(edit self, stem: [u8], value: [u8]) {
  if piles.prefix_of(stem) != @prefix { @end_section() }
  @prefix = piles.prefix_of(stem)

  // allow(slow-guard): it only compares the stem with the one before it.
  @writer.add(stem, value)
}

fn TableWriter.end_section(edit self) {
  @sections.push(replace(edit @writer, stems.Writer()).finish())
}

pub fn TableWriter.finish(take self) -> StemTable {
  claim has_sound_sets(result)

  var last = self
  last.end_section()
  stems.join(take last.sections, sets.are_valid)
}
