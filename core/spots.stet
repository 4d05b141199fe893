// Chooses where in the printed code each comment goes.

import ./code { Code }
import ./homes { Home }
import ./layout { Layout }
import ./span { Comment }
import ./tree { file }

// How a comment stands at its offset. Those at one offset come in this order.
pub type Slot =
  | above     // on its own line, above the one that starts here
  | at_point  // among the code
  | line_end  // after the code of the line that ends here
  | below     // on its own line, below the code's last

pub fn Slot.is_own_line(self) -> Bool { self is :above | :below }

// On its own line, a comment is indented like a line of the code, if any, and may be a step deeper.
pub data Spot { offset: Size, slot: Slot, indented_like: Size? = none, is_deeper: Bool = false }

pub fn Spot.rank(self) -> (Int, Int) { (@offset, Int(@slot)) }

pub data Page { code: read Code, layout: read Layout }

// Takes the comments in source order. Returns the index of each with its spot, in the order that
// they're written.
pub fn Page.arrange(self, comments: [(read Comment, Home)]) -> List<(Size, Spot)> {
  turns = @turns(comments)
  var in_turn = List<Size>.filled_by(comments.size, at => at)
  in_turn.sort_by(at => (turns[at], at))

  var arranged = List<(Size, Spot)>(), last_spots = Map<Size, Spot>(), taken_ends = Set<Size>()
  for at in in_turn {
    (comment, home) = comments[at]
    var spot = @spot(comment, home)
    if last_spots.get(home.node) is some(earlier) and spot.rank() < earlier.rank() {
      spot = if earlier.slot.is_own_line() {
        earlier
      } else {
        @end_of(@code.line_at(earlier.offset))
      }
    }

    // A "//" before it would hide its first line, and leave the rest as code.
    if spot.slot == :line_end and not taken_ends.add(spot.offset) and comment.text.has('\n') {
      spot = @below(@code.line_at(spot.offset), home)
    }

    last_spots[home.node] = spot
    arranged.push((at, spot))
  }

  arranged.sort_by(((at, spot)) => (spot.rank(), turns[at], at))
  arranged
}

// No comment has its turn before an earlier one of its owner, even if the printer has reordered the
// children that they're between.
fn Page.turns(self, comments: [(read Comment, Home)]) -> List<Int> {
  var turns = List<Int>(), latest = List.filled(@layout.turns.size, 0)
  for (_, home) in comments {
    latest[home.node] = max(latest[home.node], @turn(home))
    turns.push(latest[home.node])
  }

  turns
}

// Returns when a printer that walked the tree would come to a place.
fn Page.turn(self, home: Home) -> Int {
  if home.next_child is some(child) { return @layout.turns[child].0 - 1 }
  (entry, exit) = @layout.turns[home.node]
  if home.side is :closing | :trailing { exit } else { entry }
}

fn Page.point(self, home: Home) -> Size {
  owner = @layout.extents[home.node]
  match home.side {
    :leading => owner.start
    :opening | :between => {
      next = home.next_child.map(child => @layout.extents[child].start)
        else @layout.children_start[home.node]
      max(owner.start, @code.before_space(next))
    }
    :inside => owner.inside
    :closing => @layout.children_end[home.node]
    :trailing => owner.end
  }
}

// Returns the spot that a comment takes if no other is in its way.
fn Page.spot(self, comment: Comment, home: Home) -> Spot {
  point = @code.clear_point(@point(home))
  if comment.has_code_after { return Spot { offset: point, slot: :at_point } }

  line = @code.line_at(point)
  if comment.ends_line() and not home.is_orphan {
    // After the code's last line break, there's no line for it to end.
    is_past_end = line > 0 and @code.lines[line].start == @code.text.size
    return @end_of(if is_past_end { line - 1 } else { line })
  }

  goes_below = match home.side {
    :leading => false
    :trailing => true
    :opening | :inside | :between | :closing => home.node == file or @ends_after(home, line)
  }

  if goes_below { return @below(line, home) }
  Spot { offset: @code.lines[line].start, slot: :above, indented_like: @first_line(home) }
}

fn Page.end_of(self, line: Size) -> Spot { Spot { offset: @code.lines[line].end, slot: :line_end } }

fn Page.below(self, line: Size, home: Home) -> Spot {
  next = @code.lines.get(line + 1)
  is_within = home.node != file and home.side is not :leading | :trailing
  Spot {
    offset: next?.start else @code.text.size,
    slot: if next is none { :below } else { :above },
    indented_like: @first_line(home),
    is_deeper: is_within and @ends_after(home, line),
  }
}

// Whether the owner ends on a later line than this one.
fn Page.ends_after(self, home: Home, line: Size) -> Bool {
  @code.line_at(@layout.extents[home.node].end) > line
}

// Returns the line where the owner starts, or none for the file, whose comments aren't indented.
fn Page.first_line(self, home: Home) -> Size? {
  if home.node == file { none } else { @code.line_at(@layout.extents[home.node].start) }
}
