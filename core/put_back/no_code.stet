// Lists the comments when there's no code for them to stand beside.

import ../numbers { Numbered }
import ./margins { Margins }
import ./pieces { Piece }
import ./terms { are_sound_pieces }
import ./turns { may_be_printed }

// Whether the printer had nothing to print, apart from the line break that ends a file.
pub fn has_no_code(text: Str) -> Bool { text is "" | "\n" | "\r\n" }

// Gives each comment a line of its own, in turn, ahead of the text.
pub fn a_line_each(
  text: Str,
  comments: [Numbered],
  margins: [Margins],
  order: [Size],
) -> List<Piece> {
  proved require has_no_code(text) and may_be_printed(order, comments)
  claim are_sound_pieces(result, comments, text, step: "")

  line_break = if text.is_empty() { "\n" } else { text }
  List.filled_by(order.size, done => {
    at = order[done]
    breaks = if order.get(done + 1) is some(next) {
      if margins[at].below or margins[next].above { 2 } else { 1 }
    } else {
      // The text's own line break ends the last comment's line, if it has one.
      if text.is_empty() { 1 } else { 0 }
    }

    after = line_break.repeat(breaks)
    Piece { index: at, offset: 0, before: "", text: comments[at].comment.text, after }
  })
}
