// Shortens the stem of a name, a character at a time, to make room for a number.

import unicode

import ./folding { fold, fold_of, is_mark, latin_of }
import ./wishes { Wish }

// Gives a wish for each shorter stem that isn't blank and leaves room for the whole typed ending.
// The longest comes first, and none ends inside a grapheme cluster.
pub type ShorterWishes {
  // The name as it was typed, with all its padding.
  pub readonly typed: Wish,
  pub readonly max_length: Size,
  // What's left of the typed stem.
  stem: Str,
}

pub fn ShorterWishes.new(name: Str, max_length: Size) -> ShorterWishes {
  typed = Wish(name, Size.largest())
  ShorterWishes { typed, max_length, stem: typed.stem }
}

pub ShorterWishes is Iterator {
  fn next(edit self) -> Wish? {
    claim @typed == old @typed and @max_length == old @max_length
    claim if result is some(wish) {
      wish.has_limit(@max_length) and fold_of(latin_of(wish.stem)).size > 0
    }

    // Counting the characters of each stem in turn would be slow for a very long name.
    ending_size = @typed.digits_for(@typed.number else 1)
    var largest_size = @stem.first_chars(@max_length - ending_size).size
    loop {
      @stem = without_last(@stem)
      if @stem.size > largest_size { continue }

      // A cut inside what shows as one character could leave half a flag.
      largest_size = unicode.grapheme_start(@typed.stem, @stem.size)
      if largest_size == @stem.size { break }
    }

    if fold(@stem).is_empty() { none } else { @typed.with_stem(@stem, @max_length) }
  }
}

// Drops a stem's last character, the marks on it, and any spaces that this leaves at the end. A
// mark is on the nearest character before it that's neither a mark nor ignored.
fn without_last(stem: Str) -> Str {
  var rest = stem
  if rest.next_back() is some(last) and is_mark(last) {
    while rest.next_back() is some(char) and (is_mark(char) or fold("{char}").is_empty()) {}
  }

  unicode.split_suffix_where(rest, char => char.is_space()).0
}
