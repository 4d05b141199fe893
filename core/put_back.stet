// Puts the comments back into a caller's printed code. Each step has a file in put_back/, and they
// come in this order:
//
//   margins  notes the blank lines beside each comment. `attach` does this, as it has the source.
//   layout   checks the caller's ranges, and says where each node was printed.
//   turns    orders the comments as a printer that walked the tree would come to them.
//   code     finds the code's lines and white space.
//   spots    chooses a Spot for each comment in turn, and sorts them by their spots.
//   spacing  turns each Insert into a Piece.
//   pieces   weaves the pieces into the code.
//
// If the code is empty or one line break, no_code makes the pieces straight after turns.
//
// A Spot is only a place in the code, such as the end of a line, and several comments may share
// one. An Insert is one comment at its spot, with no white space yet. A Piece is the exact text
// that's added at an offset: the comment, and the white space on each side of it.

part of homes

// Returns code that was printed without comments, with all of them put back. Each node of the tree
// needs one range, in any order. `step` is one step of indentation.
pub fn Homes.put_back(self, code: Str, ranges: [NodeRange<Id>], step: Str) -> Text fails Problem {
  // Ranges are accepted if they make sense, and only then.
  claim succeeds == (are_ranges_of(ranges, @tree, code) and are_tree_ranges(ranges, @tree))

  // The result is the code, byte for byte, with each comment once and each owner's in order.
  claim if succeeds {
    any pieces: List<Piece> {
      is_woven(result, code, pieces)
        and are_pieces_of(pieces, @all, step)
        and keep_their_order(pieces, @all)
        and hide_no_code(pieces, @all, code)
        and part_no_continuation(pieces, @all)
    }
  }

  // A byte-order mark is only one at the start of a file.
  claim if succeeds and code.starts_with(byte_order_mark) { result.starts_with(byte_order_mark) }

  layout = Layout(@tree, code, ranges)
  text = code[layout.origin..]
  comments = with_numbers(@all, @tree)
  order = in_turn(comments, layout)
  padded = if has_no_code(text) {
    a_line_each(text, comments, @margins, order)
  } else {
    among_code(Page { code: Code(text, layout.tokens), layout }, comments, @margins, order, step)
  }

  spec unmoved = padded
  pieces = moved_on(padded, layout.origin)
  proof lines_still_end(code, layout.origin, unmoved, pieces, 0)

  // The pieces are those that the claim speaks of.
  prove pieces.map(piece => piece.index) == unmoved.map(piece => piece.index)
  prove are_pieces_of(pieces, @all, step)
  prove keep_their_order(pieces, @all)
  prove hide_no_code(pieces, @all, code)
  prove part_no_continuation(pieces, @all)
  weave(code, pieces)
}

fn among_code(
  page: Page,
  comments: [Numbered],
  margins: [Margins],
  order: [Size],
  step: Str,
) -> List<Piece> {
  proved require share_their_homes(comments) and may_be_printed(order, comments)
  claim are_sound_pieces(result, comments, page.code.text, step)

  arranged = page.arrange(comments, order)
  inserts = arranged.map(((at, spot)) => Insert {
    index: at,
    text: comments[at].comment.text,
    spot,
    margins: margins[at],
    is_continuation: comments[at].is_continuation,
  })

  pad(page.code, inserts, step)
}
