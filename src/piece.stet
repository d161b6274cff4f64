// An accepted piece of work.
import json { Json }
import time { Date }
import unicode

pub const max_pages = 1_000

pub type Pages = Int where 1 <= it <= max_pages

// A title, or a person's name.
pub type Title = Text
  where not unicode.trim(it).is_empty() and it.char_count() <= 200, "must be 1 to 200 characters"

// What an editor says about a piece. A `facing` piece has to lie across one open spread.
pub data Details {
  title: Title,
  author: Title,
  pages: Pages,
  facing: Bool = false,
  accepted_on: Date,
} where not facing or pages == 2, "only a two-page piece can be facing"

pub Details is Json

pub data Piece { details: Details }
