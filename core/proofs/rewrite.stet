// What a Rewrite's tables hold, and the rules of `rehome` with the nodes as numbers.

part of rewrite

spec fn are_heirs(heirs: [Size], images: [Size?]) -> Bool {
  heirs.size == images.size and every node, heir in heirs {
    heir < images.size
      and images[heir] is not none
      and (images[node] is none or images[heir] == images[node])
  }
}

spec fn is_code_before(code_before: [Edge?], outline: Outline, images: [Size?]) -> Bool {
  code_before.size == outline.edges.size + 1
    and every count, last in code_before { is_last_code(last, count, outline, images) }
}

// It's one of the first `count` edges, its node is left, and no code that's left of those is later.
spec fn is_last_code(last: Edge?, count: Int, outline: Outline, images: [Size?]) -> Bool {
  count <= outline.edges.size
    and (if last is some(edge) {
      is_left(edge.node, images) and any at in 0..count { outline.edges[at] == edge }
    })
    and every at in 0..count {
      other = outline.edges[at]
      if is_left(other.node, images) and outline.has_code_at(other.node, other.position) {
        last is some(edge) and other.position <= edge.position
      }
    }
}

pub spec fn is_left(node: Int, images: [Size?]) -> Bool {
  0 <= node < images.size and images[node] is not none
}

spec fn are_copies_left(
  left: [Size?],
  old_links: [Link],
  new_links: [Link],
  images: [Size?],
  heirs: [Size],
) -> Bool {
  left.size == old_links.size and every node, link in old_links {
    if left[node] is some(image) {
      image < new_links.size
        and heirs.get(link.parent) is some(heir)
        and (images.get(heir) else none) is some(around)
        and is_within(new_links, image, around)
    }
  }
}

spec fn have_stayed(stayed: [List<Neighbor>], new_links: [Link], images: [Size?]) -> Bool {
  stayed.size == images.size and every heir, neighbors in stayed {
    every each in neighbors {
      each.image < new_links.size
        and images[heir] is some(around)
        and is_within(new_links, each.image, around)
    }
  }
}

spec fn are_in_place(
  in_place: [Size?],
  old_links: [Link],
  new_links: [Link],
  images: [Size?],
) -> Bool {
  in_place.size == old_links.size and every node, image in in_place {
    if image is some(child) {
      file < child < new_links.size
        and old_links[node].parent < images.size
        and images[old_links[node].parent] == new_links[child].parent
    }
  }
}

// Each node's entry comes from the first of its pairs that leads to a child of its parent's image.
pub spec fn are_first_in_place(
  in_place: [Size?],
  old_links: [Link],
  new_links: [Link],
  images: [Size?],
  pairs: [(Size, Size)],
) -> Bool {
  in_place.size == old_links.size and every node, link in old_links {
    parent = images.get(link.parent) else none
    if pairs.find_where(pair => pair.0 == node and is_child_of(pair.1, parent, new_links))
        is some(first) {
      in_place[node] == pairs[first].1
    } else {
      in_place[node] is none
    }
  }
}

pub spec fn is_child_of(node: Int, parent: Size?, links: [Link]) -> Bool {
  file < node < links.size and parent == links[node].parent
}

// All that `new_homes` claims.
pub spec fn Rewrite.are_new_homes(self, old_homes: [Numbered], homes: [Home]) -> Bool {
  homes.size == old_homes.size and every at, home in homes {
    @may_move(old_homes[at].home, home)
      and @keeps_side(old_homes, homes, at)
      and @stays_between(old_homes, homes, at)
      and @stays_on_line(old_homes, homes, at)
      and is_not_dragged(old_homes, homes, at)
      and every earlier in 0..at { not are_crossed(homes[earlier], home) }
  }
}

// Each rule allows for a comment that's at the opening, where it would have dragged a later one.
proof fn holding_back_keeps_rules(
  rewrite: Rewrite,
  old_homes: [Numbered],
  homes: [Home],
  held: [Home],
) {
  require homes.size == old_homes.size, held.size == homes.size
  require every at, home in homes {
    Numbered { comment, home: old_home, .. } = old_homes[at]
    rewrite.may_move(old_home, home)
      and rewrite.stays_between(old_homes, homes, at)
      and (every earlier in 0..at { not are_crossed(homes[earlier], home) })
      and if (rewrite.images.get(old_home.node) else none) is some(image) {
        old_home.side == :between or home.side == rewrite.side_on(image, comment, old_home)
      } else if home.is_orphan {
        not comment.ends_line() or rewrite.is_line_gone(comment.span.start)
      } else {
        comment.ends_line() and rewrite.is_rest_of_line(comment.span.start, home)
      }
  }

  require every at, home in held {
    home == Home { ..homes[at], side: home.side }
      and home.fits(rewrite.new_links)
      and rewrite.is_on_side(old_homes, held, at, homes[at].side)
      and is_not_dragged(old_homes, held, at)
  }

  claim rewrite.are_new_homes(old_homes, held)

  // The four rules are quicker to prove one at a time.
  prove every at, home in held { rewrite.may_move(old_homes[at].home, home) }
  prove every at in 0..held.size { rewrite.keeps_side(old_homes, held, at) }
  prove every at in 0..held.size { rewrite.stays_between(old_homes, held, at) }
  prove every at in 0..held.size { rewrite.stays_on_line(old_homes, held, at) }
}

// The rules still hold once each continuation has its first comment's home, if it's judged as that
// comment. `firsts` has the index of each one's first.
pub proof fn following_keeps_rules(
  rewrite: Rewrite,
  old_homes: [Numbered],
  homes: [Home],
  firsts: [Int],
  judged: [Numbered],
  followed: [Home],
) {
  require rewrite.are_new_homes(old_homes, homes)
  require firsts.size == homes.size, judged.size == homes.size, followed.size == homes.size
  require every at, first in firsts {
    0 <= first <= at
      and judged[at] == old_homes[first]
      and followed[at] == homes[first]
      and old_homes[at].home == old_homes[first].home
      and (first == at or not old_homes[at].comment.ends_line())
      and every other in first..at { firsts[other] == first }
  }

  claim rewrite.are_new_homes(judged, followed)

  prove every at, home in followed { rewrite.may_move(judged[at].home, home) }
  prove every at in 0..homes.size { rewrite.keeps_side(judged, followed, at) }
  prove every at in 0..homes.size { rewrite.stays_between(judged, followed, at) }
  prove every at in 0..homes.size { rewrite.stays_on_line(judged, followed, at) }
  prove every at in 0..homes.size { is_not_dragged(judged, followed, at) }
}

// What holds of every comment's new home.
pub spec fn Rewrite.may_move(self, old_home: Home, home: Home) -> Bool {
  home.fits(@new_links)
    and (home.side != :leading
      or old_home.side == :leading
      or home.is_orphan
      or (old_home.side != :trailing and not @new_links[home.node].has_children))
    and if old_home.node < @images.size and @images[old_home.node] is some(image) {
      if home.is_orphan {
        old_home.side == :between and is_within(@new_links, home.node, image)
      } else {
        home.node == image
      }
    }
}

pub spec fn Rewrite.side_on(self, image: Size, comment: Comment, old_home: Home) -> Side {
  if image >= @new_links.size { return old_home.side }
  link = @new_links[image]
  side_after(old_home.side, link.is_container, link.has_children, not comment.has_code_before)
}

// A comment whose node is left keeps its side.
pub spec fn Rewrite.keeps_side(self, old_homes: [Numbered], homes: [Home], at: Int) -> Bool {
  Numbered { comment, home: old_home, .. } = old_homes.get(at) else return false
  image = (@images.get(old_home.node) else none) else return true
  old_home.side == :between or @is_on_side(old_homes, homes, at, @side_on(image, comment, old_home))
}

// It's on this side, unless trailing the node would drag a later comment off its line.
pub spec fn Rewrite.is_on_side(
  self,
  old_homes: [Numbered],
  homes: [Home],
  at: Int,
  side: Side,
) -> Bool {
  home = homes.get(at) else return false
  home.side == side
    or (side == :trailing and home.side == :opening and any later, each in old_homes {
      other = each.home
      at < later
        and ((other.side is :opening | :between | :closing
            and other.node < @images.size
            and @images[other.node] == home.node)
          or (ends_line_within(old_homes, homes, later)
            and homes[later].node == home.node
            and (other.side == :inside or not is_left(other.node, @images))))
    })
}

// The comment ends a line among its owner's children, and isn't an orphan.
pub spec fn ends_line_within(old_homes: [Numbered], homes: [Home], at: Int) -> Bool {
  comment = old_homes.get(at)?.comment else return false
  home = homes.get(at) else return false
  comment.ends_line() and not home.is_orphan and home.side is :opening | :between | :closing
}

// If it's such a comment, no earlier one trails its owner.
pub spec fn is_not_dragged(old_homes: [Numbered], homes: [Home], at: Int) -> Bool {
  not ends_line_within(old_homes, homes, at) or every earlier in 0..at {
    homes[earlier].node != homes[at].node or homes[earlier].side != :trailing
  }
}

// Whether all the code that's left before a comment is at or before a position.
pub spec fn Rewrite.has_no_code_between(self, position: Position, start: Position) -> Bool {
  every node in 1..@outline.parents.size {
    span = @outline.spans[node - 1]
    if is_left(node, @images) {
      not (position < span.start <= start and @outline.has_code_at(node, span.start))
        and not (position < span.end <= start and @outline.has_code_at(node, span.end))
    }
  }
}

// Whether no code is left before a comment on its line.
pub spec fn Rewrite.is_line_gone(self, start: Position) -> Bool {
  every node in 1..@outline.parents.size {
    span = @outline.spans[node - 1]
    if is_left(node, @images) {
      not (span.start.is_on_line_before(start) and @outline.has_code_at(node, span.start))
        and not (span.end.is_on_line_before(start) and @outline.has_code_at(node, span.end))
    }
  }
}

// The side that a comment takes on a node, if this edge of it is the nearest that's left of its
// line.
pub spec fn Rewrite.side_on_line(self, node: Int, is_start: Bool, start: Position) -> Side? {
  span = try @outline.spans.get(node - 1)
  link = try @new_links.get(try (@images.get(node) else none))
  edge = if is_start { span.start } else { span.end }
  if not (span.has_width()
      and edge.is_on_line_before(start)
      and @has_no_code_between(edge, start)) {
    return none
  }

  if is_start { side_within(link, starts_line: false) } else { :trailing }
}

// A comment whose node was deleted is an orphan, unless it ends a line of which some code is left.
pub spec fn Rewrite.stays_on_line(self, old_homes: [Numbered], homes: [Home], at: Int) -> Bool {
  Numbered { comment, home: old_home, .. } = old_homes.get(at) else return false
  home = homes.get(at) else return false
  if is_left(old_home.node, @images) { return true }
  if not comment.ends_line() { return home.is_orphan }
  if home.is_orphan { return @is_line_gone(comment.span.start) }
  any node in 1..@images.size {
    @images[node] == home.node and any is_start: Bool {
      @side_on_line(node, is_start, comment.span.start) is some(side)
        and @is_on_side(old_homes, homes, at, side)
    }
  }
}

spec fn Rewrite.is_rest_of_line(self, start: Position, home: Home) -> Bool {
  any node in 1..@images.size {
    @images[node] == home.node
      and any is_start: Bool { @side_on_line(node, is_start, start) == home.side }
  }
}

// The new child that a comment between two children would come before, if that child stayed.
pub spec fn Rewrite.child_in_place(self, old_home: Home) -> Size? {
  @in_place.get(try old_home.next_child) else none
}

// A comment between two children stays before the second, unless that child has left, or is now
// ahead of one that an earlier comment stayed before.
pub spec fn Rewrite.stays_between(self, old_homes: [Numbered], homes: [Home], at: Int) -> Bool {
  old_home = old_homes.get(at)?.home else return false
  home = homes.get(at) else return false
  if old_home.side != :between or (@images.get(old_home.node) else none) is none { return true }
  child = @child_in_place(old_home) else return home.is_orphan
  is_ahead = any earlier in 0..at {
    not homes[earlier].is_orphan
      and @child_in_place(old_homes[earlier].home) is some(other)
      and are_swapped(other, child, @new_links)
  }

  if is_ahead {
    home.is_orphan
  } else {
    not home.is_orphan and home.side == :between and home.next_child == child
  }
}

// Whether they're siblings, and the second is listed before the first.
pub spec fn are_swapped(first: Size, second: Size, links: [Link]) -> Bool {
  second < first < links.size and links[first].parent == links[second].parent
}

spec fn Rewrite.is_kept_between(self, old_homes: [Numbered], kept: [Home?], at: Int) -> Bool {
  old_home = old_homes.get(at)?.home else return false
  each = kept.get(at) else return false
  if old_home.side != :between { return true }
  child = @child_in_place(old_home) else return each is none
  (each is none) == any earlier in 0..at {
    kept[earlier]?.next_child is some(other) and are_swapped(other, child, @new_links)
  }
}

// Whether a later comment comes before an earlier child of the same node.
pub spec fn are_crossed(earlier: Home, later: Home) -> Bool {
  earlier.node == later.node
    and earlier.next_child is some(first)
    and later.next_child is some(second)
    and second < first
}

spec fn are_uncrossed(kept: [Home?]) -> Bool {
  every later in 0..kept.size {
    every earlier in 0..later {
      not (kept[earlier] is some(first)
        and kept[later] is some(second)
        and are_crossed(first, second))
    }
  }
}

// The side that `new_home` gives a comment whose node became this one.
spec fn Rewrite.settled(self, node: Size, side: Side, comment: Comment) -> Side {
  if side is :leading | :trailing or node >= @new_links.size {
    side
  } else {
    side_within(@new_links[node], not comment.has_code_before)
  }
}

// Only a comment at a keyword is kept, on the side that it had. Any other is left to `new_home`.
spec fn Rewrite.may_keep(self, comment: Comment, old_home: Home, kept: Home?) -> Bool {
  image = (@images.get(old_home.node) else none) else return kept is none
  side = @side_on(image, comment, old_home)
  home =
    kept else return old_home.side == :between or side == @settled(image, old_home.side, comment)
  @may_move(old_home, home)
    and not home.is_orphan
    and @new_links[image].has_children
    and home.side is :opening | :between | :closing
    and home.side == old_home.side
    and home.next_child == @child_in_place(old_home)
    and (home.side == :between or home.side == side)
}
