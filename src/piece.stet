// An accepted piece of work, and the fields that describe it.
import json { Json }
import time { Date }
import unicode

pub const max_pages = 1_000

pub type Pages = Int where 1 <= it <= max_pages

// A title, or a person's name.
pub type Title = Text
  where not unicode.trim(it).is_empty() and it.char_count() <= 200, "must be 1 to 200 characters"

// What an editor says about a piece. A `facing` piece has to lie across one open spread.
pub data Details {
  title: Title,
  author: Title,
  pages: Pages,
  facing: Bool = false,
  accepted_on: Date,
} where not facing or pages == 2, "only a two-page piece can be facing"

pub Details is Json

const name_letters = ascii_set_where(c => c is 'a'..='z' | '0'..='9' | '_' | '-')

pub type FieldName = Text
  where 1 <= it.size <= 40 and it.bytes.all(c => name_letters.has(c)),
    "must be 1 to 40 of a-z, 0-9, _ and -"

pub type Choice = Text
  where not unicode.trim(it).is_empty() and it.char_count() <= 40, "must be 1 to 40 characters"

pub type Choices = List<Choice>
  where it.size <= 100 and Set.of(it).size == it.size, "must be at most 100 values, all different"

// A search's time and memory grow with this.
pub const max_values_per_field = 10

// A piece takes one of a field's choices, or several of them if it's `multiple`.
pub data Field is Json { choices: Choices, multiple: Bool = false }
  where not choices.is_empty(), "a field needs at least one choice"

pub fn Field.allows(self, values: [Choice]) -> Bool {
  claim result
    == ((values.size <= 1 or (@multiple and values.size <= 10)) and every value in values {
      any choice in @choices { choice == value }
    })

  values.size <= (if @multiple { max_values_per_field } else { 1 })
    and values.all(value => @choices.has(value))
}

// A piece's values, by the field's name. A field that isn't filled in has no entry.
pub type Description = Map<Text, List<Choice>>

// How authors' names are compared. `first_release` is only for the issues that it published, which
// have to go on reading as they did.
pub type NameMatching = current | first_release

fn NameMatching.key(self, author: Str) -> Text {
  // Case is folded first, since that turns ŉ into ʼn.
  folded = unicode.name_key(author)
  match self {
    :first_release => folded
    :current => unicode.words(folded)
      .join(" ")
      .replace("\u{2019}", "'")
      .replace("\u{2018}", "'")
      .replace("\u{2bc}", "'")
  }
}

// A set's pieces go into an issue whole and side by side. These are their ids, in printing order.
pub type Members = List<Text>
  where 2 <= it.size <= 20 and Set.of(it).size == it.size, "must be 2 to 20 different pieces"

// What a piece shows of its set.
pub data SetLabel { id: Text, title: Title }

// The set that a piece is in.
pub data Membership { label: SetLabel, pieces: Members }

// Two pieces are by the same author if they have the same `author_key`.
pub type Piece {
  pub readonly id: Text,
  pub readonly details: Details,
  pub readonly fields: Description,
  pub readonly set: Membership?,
  pub readonly author_key: Text,
  names: NameMatching,
}
  claim @author_key == @names.key(@details.author)

pub fn Piece.new(
  id: Str,
  take details: Details,
  take fields: Description,
  names: NameMatching = :current,
  take set: Membership? = none,
) -> Piece {
  Piece { id, author_key: names.key(details.author), details, fields, set, names }
}

pub fn Piece.shares_set_with(self, other: Piece) -> Bool {
  @set is some(ours) and other.set is some(theirs) and ours.label.id == theirs.label.id
}

// A block is a set, with its pieces in printing order, or one piece that's in no set. It's what a
// pin holds and what the search places, so neither can split a set.
//
// src/layout.stet has two narrower views of one. A ListedBlock is what pagination sees, and a
// Footprint is just the numbers that the search needs.
pub type Block = List<Piece> where it.size >= 1
