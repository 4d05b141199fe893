// Chooses where in the printed code each comment goes.

part proofs/spots

import ../numbers { Home, Numbered }
import ../span { Comment }
import ../tree { file }
import ./code { Code, splits_break }
import ./layout { Layout }
import ./pieces { starts_with_break }
import ./turns { may_be_printed, share_their_homes }

// How a comment stands at its offset. Those at one offset come in this order.
pub type Slot =
  | above     // on its own line, above the one that starts here
  | at_point  // among the code
  | line_end  // after the code of the line that ends here
  | below     // on its own line, below the code's last

pub fn Slot.is_own_line(self) -> Bool { self is :above | :below }

// On its own line, a comment is indented like a line of the code, if any, and may be a step deeper.
pub data Spot { offset: Size, slot: Slot, indented_like: Size? = none, is_deeper: Bool = false }

// Above the first line.
const top = Spot { offset: 0, slot: :above }

pub fn Spot.rank(self) -> (Int, Int) { (@offset, Int(@slot)) }

// Whether the offset and the indentation suit the slot.
pub spec fn Spot.fits(self, code: [u8]) -> Bool {
  match @slot {
    :above | :at_point => not splits_break(code, @offset)
    :line_end => @indented_like is none
      and not splits_break(code, @offset)
      and (@offset == code.size or starts_with_break(code, @offset))
    :below => @offset == code.size
  }
}

// Returns the spot for a line of its own, directly below the line whose end this is.
pub fn Spot.on_next_line(self, code: Str) -> Spot {
  if @offset == code.size { return Spot { offset: @offset, slot: :below } }
  Spot { offset: @offset + if code[@offset] == '\r' { 2 } else { 1 }, slot: :above }
}

pub data Page { code: read Code, layout: read Layout }

// Takes the comments in source order, and their indexes in turn. Returns each index with its spot,
// in the order that they're written.
pub fn Page.arrange(self, comments: [Numbered], order: [Size]) -> List<(Size, Spot)> {
  proved require share_their_homes(comments) and may_be_printed(order, comments)
  claim may_be_printed(result.map(each => each.0), comments)
  claim every each in result {
    each.1.fits(@code.text)
      and (each.1.slot != :at_point or comments[each.0].comment.has_code_after)
  }

  claim every later in 0..result.size {
    every earlier in 0..later {
      result[earlier].1.rank() <= result[later].1.rank()
        and may_precede(comments, result[earlier], result[later])
    }
  }

  var wanted = comments.map(each => @spot(each.comment, each.home))
  @raise_orphans(edit wanted, comments, order)
  var arranged = @take_spots(wanted, comments, order)

  // The sort is stable, so those in one spot stay in turn.
  spec taken = arranged
  arranged.sort_by(((_, spot)) => spot.rank())
  proof sorting_keeps_order(taken, arranged, comments, @code.text)
  arranged
}

// Places the comments that `order` lists, one after another. Returns each index with its spot.
fn Page.take_spots(
  self,
  wanted: [Spot],
  comments: [Numbered],
  order: [Size],
) -> List<(Size, Spot)> {
  proved require share_their_homes(comments) and are_wanted(wanted, comments, @code.text)
  claim result.map(each => each.0) == order and are_taken(result, comments, @code.text)

  var last_spots = List<Spot?>.filled(@layout.extents.size, none), taken_ends = Set<Size>()
  var taken = List<(Size, Spot)>()
  taken.reserve(order.size)
  for done, at in order {
    invariant taken.map(each => each.0) == order[..done] and are_taken(taken, comments, @code.text)
    invariant every each in last_spots {
      if each is some(last) {
        last.fits(@code.text) and (last.slot != :line_end or taken_ends.has(last.offset))
      }
    }

    invariant every each in taken {
      (each.1.slot != :line_end or taken_ends.has(each.1.offset))
        and (last_spots.get(comments[each.0].home.node) else none) is some(last)
        and each.1.rank() <= last.rank()
    }

    invariant if taken.last() is some((index, last)) {
      (last_spots.get(comments[index].home.node) else none) == last
    }

    Numbered { comment, home, is_continuation } = comments[at]
    last = last_spots[home.node]

    // A continuation shares the spot of its owner's last comment, which is the one it continues.
    spot = if is_continuation and last is some(continued) {
      continued
    } else {
      @take_spot(wanted[at], comment, home, last, edit taken_ends)
    }

    last_spots[home.node] = spot
    taken.push((at, spot))
  }

  taken
}

// Returns the spot that a comment wants, or else the next that those before it have left. `last` is
// the spot of its owner's last comment.
fn Page.take_spot(
  self,
  wanted: Spot,
  comment: Comment,
  home: Home,
  last: Spot?,
  edit taken_ends: Set<Size>,
) -> Spot {
  var spot = wanted
  if last is some(earlier) and spot.rank() < earlier.rank() {
    spot = if earlier.slot == :at_point { @end_of(@code.line_at(earlier.offset)) } else { earlier }
  }

  // A "//" before it would hide its first line, and leave the rest as code.
  if spot.slot == :line_end and not taken_ends.add(spot.offset) and comment.text.has('\n') {
    return @below(@code.line_at(spot.offset), home)
  }

  spot
}

// An orphan at its point would push its owner's later comments from above that line to its end. So
// it takes the spot of the first that it would push.
fn Page.raise_orphans(self, edit wanted: List<Spot>, comments: [Numbered], order: [Size]) {
  proved require share_their_homes(comments) and are_wanted(wanted, comments, @code.text)
  claim only_orphans_raised(old wanted, wanted, comments, @code.text)

  if not comments.any(may_be_raised) { return }

  // The others are placed as if those orphans weren't there.
  var others = @take_spots(wanted, comments, order.filter(at => not may_be_raised(comments[at])))

  // For each owner, the spot of the next of those others that gets a line of its own.
  var next_own_lines = List<Spot?>.filled(@layout.extents.size, none)
  for at in reverse order {
    invariant every each in others { each.1.fits(@code.text) }
    invariant every each in next_own_lines {
      if each is some(spot) { spot.slot.is_own_line() and spot.fits(@code.text) }
    }

    edit next = next_own_lines[comments[at].home.node]
    if not may_be_raised(comments[at]) {
      (_, spot) = others.pop() else panic("each of the others has a spot")
      if spot.slot.is_own_line() { next = spot }
    } else if next is some(spot) and spot.rank() < wanted[at].rank() {
      wanted[at] = spot
    }
  }
}

fn may_be_raised(each: Numbered) -> Bool { each.home.is_orphan and each.comment.has_code_after }

// An owner's comments are in order, and one that spans lines isn't the second at a line's end.
pub spec fn may_precede(comments: [Numbered], first: (Size, Spot), second: (Size, Spot)) -> Bool {
  first.0 < comments.size
    and second.0 < comments.size
    and (comments[first.0].home.node != comments[second.0].home.node or first.0 < second.0)
    and if first.1.slot == :line_end and first.1.rank() == second.1.rank() {
      not comments[second.0].comment.text.has('\n')
    }
}

fn Page.point(self, home: Home) -> Size {
  owner = @layout.extents[home.node]
  match home.side {
    :leading => owner.start
    :opening | :between => {
      next = home.next_child.map(child => @layout.extents[child].start)
        else @layout.children_start[home.node]
      max(owner.start, @code.before_space(next))
    }
    :inside => owner.inside
    :closing => @layout.children_end[home.node]
    :trailing => owner.end
  }
}

// Returns the spot that a comment takes if no other is in its way.
fn Page.spot(self, comment: Comment, home: Home) -> Spot {
  claim result.fits(@code.text) and (result.slot == :at_point) == comment.has_code_after

  point = @code.clear_point(@point(home))
  if comment.has_code_after { return Spot { offset: point, slot: :at_point } }

  line = @code.line_at(point)
  if comment.ends_line() and not home.is_orphan {
    // After the code's last line break, there's no line for it to end.
    is_past_end = line > 0 and @code.lines[line].start == @code.text.size
    return @end_of(if is_past_end { line - 1 } else { line })
  }

  // The file has no line that opens it, unless some code comes before the point.
  if home.node == file and home.side != :trailing and @code.before_space(point) == 0 { return top }

  goes_below = match home.side {
    :leading => false
    :trailing => true
    :opening | :inside | :between | :closing => home.node == file or @ends_after(home, line)
  }

  if goes_below { return @below(line, home) }
  Spot { offset: @code.lines[line].start, slot: :above, indented_like: @first_line(home) }
}

fn Page.end_of(self, line: Size) -> Spot {
  claim result.fits(@code.text) and result.rank() == (@code.lines[line].end, Int(Slot.line_end))

  Spot { offset: @code.lines[line].end, slot: :line_end }
}

fn Page.below(self, line: Size, home: Home) -> Spot {
  next = @code.lines.get(line + 1)
  is_within = home.node != file and home.side is not :leading | :trailing
  Spot {
    offset: next?.start else @code.text.size,
    slot: if next is none { :below } else { :above },
    indented_like: @first_line(home),
    is_deeper: is_within and @ends_after(home, line),
  }
}

// Whether the owner ends on a later line than this one.
fn Page.ends_after(self, home: Home, line: Size) -> Bool {
  @code.line_at(@layout.extents[home.node].end) > line
}

// Returns the line where the owner starts, or none for the file, whose comments aren't indented.
fn Page.first_line(self, home: Home) -> Size? {
  if home.node == file { none } else { @code.line_at(@layout.extents[home.node].start) }
}
