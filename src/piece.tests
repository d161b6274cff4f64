import random { Rng }
import ./samples { sample, written_by }

fn key_of(author: Str) -> Text { written_by(sample("ode"), author).author_key }

// These are written out from Unicode's White_Space property, and not taken from the library.
const white_space = "\t\n\u{b}\u{c}\r \u{85}\u{a0}\u{1680}\u{2000}\u{2001}\u{2002}\u{2003}\u{2004}"
  + "\u{2005}\u{2006}\u{2007}\u{2008}\u{2009}\u{200a}\u{2028}\u{2029}\u{202f}\u{205f}\u{3000}"

const apostrophes = "'\u{2019}\u{2018}\u{2bc}"

test "no other character passes for a space or an apostrophe" {
  (spaced, elided, joined) = (key_of("O Neil"), key_of("O'Neil"), key_of("ONeil"))
  for code in 0..0x1_0000 {
    c = Char.of(u32(code)) else continue
    key = key_of("O{c}Neil")
    expect (key == spaced) == white_space.contains("{c}")
    expect (key == elided) == apostrophes.contains("{c}")
    expect key != joined
  }
}

// Each row has the ways to type one part of a name. No two rows are the same part.
const spellings: List<List<Text>> = [
  ["a", "A"],
  ["e", "E"],
  ["é", "É", "e\u{301}", "E\u{301}"],
  ["i", "I"],
  ["ı"],
  ["İ"],
  ["-"],
  ["\u{2010}"],
  ["."],
  ["'", "\u{2019}", "\u{2018}", "\u{2bc}"],
  // The last has an apostrophe once its case is folded.
  ["'n", "\u{2019}N", "\u{2bc}n", "\u{149}"],
]

// A name is a list of words, and a word is a list of rows of `spellings`.
fn random_name(edit rng: Rng) -> List<List<Size>> {
  List.filled_by(
    1 + rng.below(3),
    _ => List.filled_by(1 + rng.below(2), _ => rng.below(spellings.size)),
  )
}

fn typed(name: [List<Size>], edit rng: Rng) -> Text {
  var text = gap(rng.below(2), edit rng)
  for at, word in name {
    if at > 0 { text.add(gap(1 + rng.below(3), edit rng)) }
    for row in word { text.add(spellings[row][rng.below(spellings[row].size)]) }
  }

  text + gap(rng.below(2), edit rng)
}

fn gap(size: Size, edit rng: Rng) -> Text {
  spaces = white_space.char_list()
  List.filled_by(size, _ => "{spaces[rng.below(spaces.size)]}").join("")
}

test "two authors are the same exactly when their names are, however they were typed" (seed: u32) {
  var rng = random.new(seed)
  names = List.filled_by(30, _ => random_name(edit rng))
  keys = names.map(name => key_of(typed(name, edit rng)))
  for name in names {
    key = key_of(typed(name, edit rng))
    for at, other in names { expect (key == keys[at]) == (name == other) }
  }
}
