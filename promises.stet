// Says what a snapshot's answers have to be, for the claims in names.stet. None of this is
// compiled.

part of names

// The verdict for a name that's short enough.
spec fn Snapshot.verdict_for(self, name: [u8]) -> Verdict {
  latin = latin_of(name)
  folded = fold_of(latin)
  if folded.size == 0 { return :blank }
  if has_barred(@rules.barred, visible_part(latin)) { return :barred }
  if not has_folded(@unavailable.table, folded) { return :free }
  if has_folded(@reserved.table, folded) { :reserved } else { :taken }
}
