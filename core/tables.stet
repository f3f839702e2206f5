// Makes constant tables as arrays, which take one load fewer to read than lists do.

// Returns an array of the same size as `blank`.
pub fn tabulate<T: Plain, n>(blank: [T; n], item_at: fn(Int) -> T) -> [T; n] {
  var table = copy blank
  for index in 0..n { table[index] = item_at(index) }
  table
}
