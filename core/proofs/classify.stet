// The rules of `attach`, with the nodes as numbers.

part of classify

// The comment trails the nearest node before it on its line. Or else it's in its owner, and no
// child of that node is around it or ends on its line.
pub spec fn is_with_its_line(home: Home, comment: Comment, outline: Outline) -> Bool {
  start = comment.span.start
  if home.node > outline.spans.size or home.side == :leading { return false }
  if home.node != file and not outline.spans[home.node - 1].covers(comment.span) {
    span = outline.spans[home.node - 1]
    return home.side == :trailing
      and span.has_width()
      and span.end.line == start.line
      and outline.is_clear(span.end, start)
  }

  every child in 1..outline.parents.size {
    if outline.is_child(child, home.node) { outline.spans[child - 1].is_off_line_of(comment.span) }
  }
}

// It's printed before just those of its owner's children with width that it came before.
pub spec fn passes_no_child(home: Home, comment: Comment, outline: Outline) -> Bool {
  every child in 1..outline.parents.size {
    start = outline.spans[child - 1].start
    is_before = home.side is :leading | :opening | :inside
      or (home.next_child is some(next)
        and file < next <= outline.spans.size
        and outline.spans[next - 1].start <= start)
    if outline.is_child(child, home.node) { is_before == (comment.span.start < start) }
  }
}

// Within a node, a comment that has one neighbor looks toward it.
spec fn has_a_side(gap: Gap, looks_back: Bool) -> Bool {
  gap.around == file
    or if looks_back {
      gap.previous is not none
    } else {
      gap.previous is none or gap.next is not none
    }
}
