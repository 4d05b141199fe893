// The terms in which `put_back` claims that its pieces hold the right comments.

import ../numbers { Numbered }
import ../places { Placed }
import ./pieces { Piece, ends_its_line }
import ./turns { may_be_printed }

// Each comment is in just one piece, unchanged, and has only white space around it.
pub spec fn are_pieces_of<Id: Key + Copy + Owned>(
  pieces: [Piece],
  all: [Placed<Id>],
  step: Str,
) -> Bool {
  opaque

  is_permutation(pieces.map(piece => piece.index), range_list(0, all.size))
    and every piece in pieces {
      piece.index < all.size
        and piece.text == all[piece.index].comment.text
        and if step.is_blank() { piece.before.is_blank() and piece.after.is_blank() }
    }
}

pub spec fn keep_their_order<Id: Key + Copy + Owned>(pieces: [Piece], all: [Placed<Id>]) -> Bool {
  opaque

  every later, second in pieces {
    every first in pieces[..later] {
      if all.get(first.index)?.owner == all.get(second.index)?.owner { first.index < second.index }
    }
  }
}

// Only a comment that had code after it has any now, since any other may run to its line's end.
pub spec fn hide_no_code<Id: Key + Copy + Owned>(
  pieces: [Piece],
  all: [Placed<Id>],
  code: Str,
) -> Bool {
  opaque

  every at, piece in pieces {
    all.get(piece.index)?.comment.has_code_after == true or ends_its_line(code, pieces, at)
  }
}

// No other comment comes between a continuation and the one that it continues.
pub spec fn part_no_continuation<Id: Key + Copy + Owned>(
  pieces: [Piece],
  all: [Placed<Id>],
) -> Bool {
  opaque

  every at, piece in pieces {
    if all.get(piece.index)?.is_continuation == true {
      at > 0 and pieces[at - 1].index == piece.index - 1
    }
  }
}

// What the last four come to, with the nodes as numbers.
pub spec fn are_sound_pieces(pieces: [Piece], comments: [Numbered], code: [u8], step: Str) -> Bool {
  may_be_printed(pieces.map(piece => piece.index), comments) and every at, piece in pieces {
    piece.index < comments.size
      and piece.text == comments[piece.index].comment.text
      and (comments[piece.index].comment.has_code_after or ends_its_line(code, pieces, at))
      and if step.is_blank() { piece.before.is_blank() and piece.after.is_blank() }
  }
}
