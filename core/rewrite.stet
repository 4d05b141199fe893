// Finds a comment's home in a tree that's been rewritten.

import ./homes { Home, Side, side_after, side_within }
import ./outline { Edge, Outline, is_edge }
import ./span { Comment, Position }
import ./tree { Ancestry, Link, file, is_within, parents_come_first, parents_have_children }

pub type Rewrite {
  pub readonly outline: read Outline,
  pub readonly old_links: [Link],
  pub readonly new_links: [Link],

  // For each old node, the new node that it became, or none if it was deleted.
  pub readonly images: List<Size?>,

  // For each old node, the first of its copies that's a child of its parent's image, if any is.
  pub readonly in_place: List<Size?>,

  // For each old node, the nearest node that wasn't deleted, among itself and its ancestors.
  heirs: List<Size>,

  // For each gap of the outline, the last edge before it whose code wasn't deleted.
  code_before: List<Edge?>,

  // For each old node, the starts of the children that are still below it, in source order. The
  // children of a deleted node count as its heir's.
  stayed: List<List<Edge>>,
}
  claim @images.size == @old_links.size
    and every image in @images { (image else file) < @new_links.size }
  claim parents_have_children(@new_links)
  claim are_in_place(@in_place, @old_links, @new_links, @images)
  claim are_heirs(@heirs, @images)
  claim @outline.parents.size == @images.size and is_code_before(@code_before, @outline, @images)
  claim have_stayed(@stayed, @new_links, @images)

spec fn are_heirs(heirs: [Size], images: [Size?]) -> Bool {
  heirs.size == images.size and every node, heir in heirs {
    heir < images.size and images[heir] is not none and (images[node] is none or heir == node)
  }
}

spec fn is_code_before(code_before: [Edge?], outline: Outline, images: [Size?]) -> Bool {
  code_before.size == outline.edges.size + 1
    and every count, last in code_before { is_last_code(last, count, outline, images) }
}

// It's one of the first `count` edges, its node is left, and no code that's left of those is later.
spec fn is_last_code(last: Edge?, count: Int, outline: Outline, images: [Size?]) -> Bool {
  count <= outline.edges.size
    and (if last is some(edge) {
      is_left(edge.node, images) and any at in 0..count { outline.edges[at] == edge }
    })
    and every at in 0..count {
      other = outline.edges[at]
      if is_left(other.node, images) and outline.has_code_at(other.node, other.position) {
        last is some(edge) and other.position <= edge.position
      }
    }
}

pub spec fn is_left(node: Int, images: [Size?]) -> Bool {
  0 <= node < images.size and images[node] is not none
}

spec fn have_stayed(stayed: [List<Edge>], new_links: [Link], images: [Size?]) -> Bool {
  stayed.size == images.size and every heir, edges in stayed {
    every edge in edges {
      edge.node < images.size
        and images[edge.node] is some(image)
        and images[heir] is some(around)
        and is_within(new_links, image, around)
    }
  }
}

spec fn are_in_place(
  in_place: [Size?],
  old_links: [Link],
  new_links: [Link],
  images: [Size?],
) -> Bool {
  in_place.size == old_links.size and every node, image in in_place {
    if image is some(child) {
      file < child < new_links.size
        and old_links[node].parent < images.size
        and images[old_links[node].parent] == new_links[child].parent
    }
  }
}

// Each node's entry comes from the first of its pairs that leads to a child of its parent's image.
pub spec fn are_first_in_place(
  in_place: [Size?],
  old_links: [Link],
  new_links: [Link],
  images: [Size?],
  pairs: [(Size, Size)],
) -> Bool {
  in_place.size == old_links.size and every node, link in old_links {
    parent = images.get(link.parent) else none
    if pairs.find_where(pair => pair.0 == node and is_child_of(pair.1, parent, new_links))
        is some(first) {
      in_place[node] == pairs[first].1
    } else {
      in_place[node] is none
    }
  }
}

pub spec fn is_child_of(node: Int, parent: Size?, links: [Link]) -> Bool {
  file < node < links.size and parent == links[node].parent
}

pub fn Rewrite.new(
  outline: Outline,
  old_links: [Link],
  new_links: [Link],
  take images: List<Size?>,
  pairs: [(Size, Size)],
) -> Rewrite {
  require images.size == old_links.size, images.size > 0
  proved require every image in images { (image else file) < new_links.size }
  proved require parents_come_first(old_links)
    and parents_come_first(new_links)
    and parents_have_children(new_links)
  proved require outline.parents.size == old_links.size
  claim identical(result.outline, outline)
  claim result.old_links == old_links
    and result.new_links == new_links
    and result.images.size == old_links.size
  claim every node, image in old images {
    result.images[node] == if node == file { image else file } else { image }
  }

  claim are_first_in_place(result.in_place, old_links, new_links, result.images, pairs)

  if images[file] is none { images[file] = file }
  in_place = find_in_place(old_links, new_links, images, pairs)
  heirs = find_heirs(old_links, images)
  code_before = find_code_before(outline, images)
  stayed = find_stayed(outline, old_links, new_links, images, heirs)
  Rewrite { outline, old_links, new_links, images, in_place, heirs, code_before, stayed }
}

fn find_in_place(
  old_links: [Link],
  new_links: [Link],
  images: [Size?],
  pairs: [(Size, Size)],
) -> List<Size?> {
  claim are_first_in_place(result, old_links, new_links, images, pairs)

  var in_place = List<Size?>.filled(old_links.size, none)
  for at, (node, image) in pairs {
    invariant are_first_in_place(in_place, old_links, new_links, images, pairs[..at])

    is_in_place = image != file and images[old_links[node].parent] == new_links[image].parent
    if is_in_place and in_place[node] is none { in_place[node] = image }
  }

  in_place
}

fn find_heirs(old_links: [Link], images: [Size?]) -> List<Size> {
  var heirs = List<Size>()
  for node, link in old_links {
    heirs.push(if images[node] is none { heirs[link.parent] } else { node })
  }

  heirs
}

fn find_code_before(outline: Outline, images: [Size?]) -> List<Edge?> {
  claim is_code_before(result, outline, images)

  var code_before: List<Edge?> = [none]
  for index, edge in outline.edges {
    invariant code_before.size == index + 1
      and every count, last in code_before { is_last_code(last, count, outline, images) }

    is_code = images[edge.node] is not none and outline.has_own_code(index)
    code_before.push(if is_code { edge } else { code_before[index] })
  }

  code_before
}

fn find_stayed(
  outline: Outline,
  old_links: [Link],
  new_links: [Link],
  images: [Size?],
  heirs: [Size],
) -> List<List<Edge>> {
  proved require parents_come_first(new_links) and images.size == old_links.size
  proved require every image in images { (image else file) < new_links.size }
  claim have_stayed(result, new_links, images)

  ancestry = Ancestry(new_links)
  var stayed = List.filled(old_links.size, List<Edge>())
  for edge in outline.edges {
    invariant have_stayed(stayed, new_links, images)

    heir = heirs[old_links[edge.node].parent]
    if edge.is_start
        and images[edge.node] is some(image)
        and ancestry.is_below(image, images[heir] else panic("an heir wasn't deleted")) {
      stayed[heir].push(edge)
    }
  }

  stayed
}

// All that `new_homes` claims.
pub spec fn Rewrite.are_new_homes(self, old_homes: [(read Comment, Home)], homes: [Home]) -> Bool {
  homes.size == old_homes.size and every at, home in homes {
    @may_move(old_homes[at].1, home)
      and @keeps_side(old_homes, at, home)
      and @stays_between(old_homes, homes, at)
      and @stays_on_line(old_homes, at, home)
      and every earlier in 0..at { not are_crossed(homes[earlier], home) }
  }
}

// What holds of every comment's new home.
pub spec fn Rewrite.may_move(self, old_home: Home, home: Home) -> Bool {
  home.fits(@new_links)
    and (home.side != :leading or old_home.side == :leading or home.is_orphan)
    and if old_home.node < @images.size and @images[old_home.node] is some(image) {
      if home.is_orphan {
        old_home.side == :between and is_within(@new_links, home.node, image)
      } else {
        home.node == image
      }
    }
}

pub spec fn Rewrite.side_on(self, image: Size, old_home: Home) -> Side {
  if old_home.node >= @old_links.size or image >= @new_links.size { return old_home.side }
  link = @new_links[image]
  side_after(
    old_home.side,
    @old_links[old_home.node].is_container,
    link.is_container,
    link.has_children,
  )
}

// A comment whose node is left keeps its side.
pub spec fn Rewrite.keeps_side(
  self,
  old_homes: [(read Comment, Home)],
  at: Int,
  home: Home,
) -> Bool {
  (_, old_home) = old_homes.get(at) else return false
  image = (@images.get(old_home.node) else none) else return true
  old_home.side == :between or @is_on_side(old_homes, at, home, @side_on(image, old_home))
}

// It's on this side, unless trailing the node would drag a keyword's comment out of it.
pub spec fn Rewrite.is_on_side(
  self,
  old_homes: [(read Comment, Home)],
  at: Int,
  home: Home,
  side: Side,
) -> Bool {
  home.side == side
    or (side == :trailing and home.side == :opening and any later, (_, other) in old_homes {
      at < later
        and other.side is :opening | :between | :closing
        and other.node < @images.size
        and @images[other.node] == home.node
    })
}

// Whether all the code that's left before a comment is at or before a position.
pub spec fn Rewrite.has_no_code_between(self, position: Position, start: Position) -> Bool {
  every node in 1..@outline.parents.size {
    span = @outline.spans[node - 1]
    if is_left(node, @images) {
      not (position < span.start <= start and @outline.has_code_at(node, span.start))
        and not (position < span.end <= start and @outline.has_code_at(node, span.end))
    }
  }
}

// Whether no code is left before a comment on its line.
pub spec fn Rewrite.is_line_gone(self, start: Position) -> Bool {
  every node in 1..@outline.parents.size {
    span = @outline.spans[node - 1]
    if is_left(node, @images) {
      not (span.start.is_on_line_before(start) and @outline.has_code_at(node, span.start))
        and not (span.end.is_on_line_before(start) and @outline.has_code_at(node, span.end))
    }
  }
}

// The side that a comment takes on a node, if this edge of it is the nearest that's left of its
// line.
pub spec fn Rewrite.side_on_line(self, node: Int, is_start: Bool, start: Position) -> Side? {
  span = try @outline.spans.get(node - 1)
  link = try @new_links.get(try (@images.get(node) else none))
  edge = if is_start { span.start } else { span.end }
  if not (span.has_width()
      and edge.is_on_line_before(start)
      and @has_no_code_between(edge, start)) {
    return none
  }

  if is_start { side_within(link) } else { :trailing }
}

// A comment whose node was deleted is an orphan, unless it ends a line of which some code is left.
pub spec fn Rewrite.stays_on_line(
  self,
  old_homes: [(read Comment, Home)],
  at: Int,
  home: Home,
) -> Bool {
  (comment, old_home) = old_homes.get(at) else return false
  if is_left(old_home.node, @images) { return true }
  if not comment.ends_line() { return home.is_orphan }
  if home.is_orphan { return @is_line_gone(comment.span.start) }
  any node in 1..@images.size {
    @images[node] == home.node and any is_start: Bool {
      @side_on_line(node, is_start, comment.span.start) is some(side)
        and @is_on_side(old_homes, at, home, side)
    }
  }
}

spec fn Rewrite.is_rest_of_line(self, start: Position, home: Home) -> Bool {
  any node in 1..@images.size {
    @images[node] == home.node
      and any is_start: Bool { @side_on_line(node, is_start, start) == home.side }
  }
}

// The new child that a comment between two children would come before, if that child stayed.
pub spec fn Rewrite.child_in_place(self, old_home: Home) -> Size? {
  @in_place.get(try old_home.next_child) else none
}

// A comment between two children stays before the second, unless that child has left, or is now
// ahead of one that an earlier comment stayed before.
pub spec fn Rewrite.stays_between(
  self,
  old_homes: [(read Comment, Home)],
  homes: [Home],
  at: Int,
) -> Bool {
  (_, old_home) = old_homes.get(at) else return false
  home = homes.get(at) else return false
  if old_home.side != :between or (@images.get(old_home.node) else none) is none { return true }
  child = @child_in_place(old_home) else return home.is_orphan
  is_ahead = any earlier in 0..at {
    not homes[earlier].is_orphan
      and @child_in_place(old_homes[earlier].1) is some(other)
      and are_swapped(other, child, @new_links)
  }

  if is_ahead {
    home.is_orphan
  } else {
    not home.is_orphan and home.side == :between and home.next_child == child
  }
}

// Whether they're siblings, and the second is listed before the first.
pub spec fn are_swapped(first: Size, second: Size, links: [Link]) -> Bool {
  second < first < links.size and links[first].parent == links[second].parent
}

spec fn Rewrite.is_kept_between(
  self,
  old_homes: [(read Comment, Home)],
  kept: [Home?],
  at: Int,
) -> Bool {
  (_, old_home) = old_homes.get(at) else return false
  each = kept.get(at) else return false
  if old_home.side != :between { return true }
  child = @child_in_place(old_home) else return each is none
  (each is none) == any earlier in 0..at {
    kept[earlier]?.next_child is some(other) and are_swapped(other, child, @new_links)
  }
}

// Whether a later comment comes before an earlier child of the same node.
pub spec fn are_crossed(earlier: Home, later: Home) -> Bool {
  earlier.node == later.node
    and earlier.next_child is some(first)
    and later.next_child is some(second)
    and second < first
}

spec fn are_uncrossed(kept: [Home?]) -> Bool {
  every later in 0..kept.size {
    every earlier in 0..later {
      not (kept[earlier] is some(first)
        and kept[later] is some(second)
        and are_crossed(first, second))
    }
  }
}

spec fn Rewrite.settled(self, node: Size, side: Side) -> Side {
  if side is :leading | :trailing or node >= @new_links.size {
    side
  } else {
    side_within(@new_links[node])
  }
}

// Only a comment at a keyword is kept, on the side that it had. Any other goes where `settle` says.
spec fn Rewrite.may_keep(self, old_home: Home, kept: Home?) -> Bool {
  image = (@images.get(old_home.node) else none) else return kept is none
  side = @side_on(image, old_home)
  home = kept else return old_home.side == :between or side == @settled(image, old_home.side)
  @may_move(old_home, home)
    and not home.is_orphan
    and @new_links[image].has_children
    and home.side is :opening | :between | :closing
    and home.side == old_home.side
    and home.next_child == @child_in_place(old_home)
    and (home.side == :between or home.side == side)
}

// Returns a home for each comment. They have to be in source order.
pub fn Rewrite.new_homes(self, old_homes: [(read Comment, Home)]) -> List<Home> {
  proved require every old_home in old_homes { old_home.1.fits(@old_links) }
  claim @are_new_homes(old_homes, result)

  at_keywords = @keep_at_keywords(old_homes)

  // For each new node, the last comment that's still at one of its keywords.
  var last_kept = List<Size>.filled(@new_links.size, 0)
  for at, kept in at_keywords {
    invariant last_kept.size == @new_links.size and every node, last in last_kept {
      last == 0 or (last < at and at_keywords[last]?.node == node)
    }

    if kept is some(home) { last_kept[home.node] = at }
  }

  List.filled_by(old_homes.size, at => {
    home = at_keywords[at] else @new_home(old_homes[at].0, old_homes[at].1)

    // An owner's comments stay in order, so one that trailed the node would drag those after it.
    if home.side == :trailing and at < last_kept[home.node] {
      Home { ..home, side: :opening }
    } else {
      home
    }
  })
}

// Returns the new home of each comment that follows a keyword, if the keyword is still there.
fn Rewrite.keep_at_keywords(self, old_homes: [(read Comment, Home)]) -> List<Home?> {
  proved require every old_home in old_homes { old_home.1.fits(@old_links) }
  claim result.size == old_homes.size
    and every at, each in result { @may_keep(old_homes[at].1, each) }
  claim are_uncrossed(result)
  claim every at in 0..result.size { @is_kept_between(old_homes, result, at) }

  var kept = List<Home?>(), furthest_child = List<Size>.filled(@new_links.size, 0)
  for at, (_, old_home) in old_homes {
    invariant kept.size == at and are_uncrossed(kept)
    invariant every done, each in kept { @may_keep(old_homes[done].1, each) }
    invariant every done in 0..at { @is_kept_between(old_homes, kept, done) }
    invariant every node, child in furthest_child {
      child == 0 or any each in kept { each?.node == node and each?.next_child == child }
    }

    invariant furthest_child.size == @new_links.size and every each in kept {
      if each is some(Home { node, next_child: some(child), .. }) { child <= furthest_child[node] }
    }

    var home = @at_keyword(old_home)

    // A child that was moved ahead of an earlier comment's can't take its own comment along.
    if home is some(Home { node, next_child: some(child), .. }) {
      if child < furthest_child[node] { home = none } else { furthest_child[node] = child }
    }

    kept.push(home)
  }

  kept
}

// A keyword between two children is taken to be there while the child after it is. One before the
// first child or after the last is there while the node has any children.
fn Rewrite.at_keyword(self, old_home: Home) -> Home? {
  node = try @images[old_home.node]
  if not @new_links[node].has_children { return none }
  if old_home.next_child is some(old_child) {
    return Home { node, side: :between, next_child: try @in_place[old_child] }
  }

  // A container's opening isn't only for keywords, and `settle` sees to it.
  is_at_keyword = old_home.side == :closing
    or (old_home.side == :opening and not @old_links[old_home.node].is_container)
  if is_at_keyword { Home { node, side: old_home.side } } else { none }
}

fn Rewrite.new_home(self, comment: Comment, old_home: Home) -> Home {
  proved require old_home.node < @images.size
  claim @may_move(old_home, result) and result.next_child is none
  claim if @images[old_home.node] is some(image) {
    if old_home.side == :between {
      result.is_orphan
    } else {
      result.side == @settled(image, old_home.side)
    }
  } else if not comment.ends_line() {
    result.is_orphan
  } else if result.is_orphan {
    @is_line_gone(comment.span.start)
  } else {
    @is_rest_of_line(comment.span.start, result)
  }

  if @images[old_home.node] is some(image) {
    // One that stood between two children only gets here if its keyword is gone.
    if old_home.side != :between { return @settle(image, old_home.side) }
  } else if comment.ends_line() and @rest_of_line(comment) is some(home) {
    return home
  }

  Home { ..@left_behind(comment, @heirs[old_home.node]), is_orphan: true }
}

// Returns a home with the nearest code that's left before the comment on its line, if there is any.
fn Rewrite.rest_of_line(self, comment: Comment) -> Home? {
  claim if result is some(home) {
    @is_rest_of_line(comment.span.start, home)
      and home.fits(@new_links)
      and not home.is_orphan
      and home.next_child is none
  } else {
    @is_line_gone(comment.span.start)
  }

  edge = try @code_before[@outline.edges_before(comment.span.start)]
  if edge.position.line != comment.span.start.line { return none }
  prove @has_no_code_between(edge.position, comment.span.start)
  prove @side_on_line(edge.node, edge.is_start, comment.span.start) is not none
  @settle(@image(edge.node), if edge.is_start { :opening } else { :trailing })
}

// Returns a home where the deleted code stood. A neighbor that was moved out of the heir is passed
// over, since it would take the comment to a place that it has nothing to do with.
fn Rewrite.left_behind(self, comment: Comment, heir: Size) -> Home {
  neighbors = @stayed[heir]
  before = neighbors.partition_point(edge => edge.position <= comment.span.start)
  if neighbors.get(before) is some(next) { return @settle(@image(next.node), :leading) }
  if neighbors.last() is some(previous) { return @settle(@image(previous.node), :trailing) }
  @settle(@image(heir), :inside)
}

fn Rewrite.image(self, node: Size) -> Size { @images[node] else panic("this node wasn't deleted") }

// Keeps the side if the new node has it. A container may have been filled, emptied or replaced by
// something else.
fn Rewrite.settle(self, node: Size, side: Side) -> Home {
  Home {
    node,
    side: if side is :leading | :trailing { side } else { side_within(@new_links[node]) },
  }
}
