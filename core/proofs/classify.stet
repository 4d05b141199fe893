// The rules of `attach`, with the nodes as numbers.

part of classify

// The comment trails the nearest node before it on its line. Or else it's in its owner, and no
// child of that node is around it or ends on its line.
pub spec fn is_with_its_line(home: Home, comment: Comment, outline: Outline) -> Bool {
  start = comment.span.start
  if home.node > outline.spans.size or home.side == :leading { return false }
  if home.node != file and not outline.spans[home.node - 1].covers(comment.span) {
    span = outline.spans[home.node - 1]
    return home.side == :trailing
      and span.has_width()
      and span.end.line == start.line
      and outline.is_clear(span.end, start)
  }

  every child in 1..outline.parents.size {
    if outline.is_child(child, home.node) { outline.spans[child - 1].is_off_line_of(comment.span) }
  }
}

// It's printed before just those of its owner's children with width that it came before.
pub spec fn passes_no_child(home: Home, comment: Comment, outline: Outline) -> Bool {
  every child in 1..outline.parents.size {
    start = outline.spans[child - 1].start
    is_before = home.side is :leading | :opening | :inside
      or (home.next_child is some(next)
        and file < next <= outline.spans.size
        and outline.spans[next - 1].start <= start)
    if outline.is_child(child, home.node) { is_before == (comment.span.start < start) }
  }
}

// What holds of each comment's home. If it's before a child, no other child starts on the way from
// the comment to that one.
spec fn is_in_place(home: Home, comment: Comment, links: [Link], outline: Outline) -> Bool {
  start = comment.span.start
  home.fits(links)
    and not home.is_orphan
    and passes_no_child(home, comment, outline)
    and (if comment.ends_line() { is_with_its_line(home, comment, outline) })
    and if home.next_child is some(child) {
      child <= outline.spans.size
        and (outline.spans[child - 1].start <= start
          or outline.is_next_child(child, home.node, start))
    }
}

// Of two comments between one node's children, the earlier is before the same child as the later,
// or before one that starts sooner.
pub spec fn follow_their_children(homes: [Home], outline: Outline) -> Bool {
  every later in 0..homes.size {
    every earlier in 0..later {
      if homes[earlier].node == homes[later].node
          and homes[earlier].next_child is some(first)
          and homes[later].next_child is some(second)
          and first != second {
        file < first <= outline.spans.size
          and file < second <= outline.spans.size
          and outline.spans[first - 1].start < outline.spans[second - 1].start
      }
    }
  }
}

// Within a node, a comment that has no neighbor after it looks toward the one before.
spec fn has_a_side(gap: Gap, looks_back: Bool) -> Bool {
  gap.around == file or looks_back or gap.previous is none or gap.next is not none
}
