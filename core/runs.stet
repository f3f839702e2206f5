// Runs of consecutive numbers, which are what a set is built from.

pub data Run { first: Int, last: Int }
