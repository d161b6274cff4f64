// Pieces for the tests that need no server.
import time { Date }
import ./piece { Choice, Description, Details, Pages, Piece }

// The piece's id is also its title and its author.
pub fn sample(id: Str, pages: Pages = 1) -> Piece {
  accepted_on = Date { year: 2026, month: 1, day: 1 }
  Piece {
    id,
    details: Details { title: id, author: id, pages, accepted_on },
    fields: Description(),
  }
}

pub fn tagged(take piece: Piece, field: Str, values: List<Choice>) -> Piece {
  piece.fields[field] = values
  piece
}

pub fn written_by(take piece: Piece, author: Str) -> Piece {
  piece.details.author = author
  piece
}
