// Finds a comment's home in a tree that's been rewritten.

part proofs/rewrite

import ./numbers { Home, Numbered }
import ./outline { Edge, Outline }
import ./places { is_given_a_line }
import ./sides { Side, side_after, side_within }
import ./span { Comment, Position }
import ./tree { Link, file, is_within, parents_come_first, parents_have_children }

pub type Rewrite {
  pub readonly outline: read Outline,
  pub readonly old_links: [Link],
  pub readonly new_links: [Link],

  // For each old node, the new node that it became, or none if it was deleted.
  pub readonly images: List<Size?>,

  // For each old node, the first of its copies that's a child of its parent's image, if any is.
  pub readonly in_place: List<Size?>,

  // For each old node, the nearest of itself and its ancestors that wasn't deleted, or flattened
  // into the container around it.
  heirs: List<Size>,

  // For each gap of the outline, the last edge before it whose code wasn't deleted.
  code_before: List<Edge?>,

  // For each heir, the children that are still there, in source order. They include the children of
  // the nodes that it's heir to.
  stayed: List<List<Neighbor>>,
}
  claim @images.size == @old_links.size
    and every image in @images { (image else file) < @new_links.size }
  claim parents_have_children(@new_links)
  claim are_in_place(@in_place, @old_links, @new_links, @images)
  claim are_heirs(@heirs, @images)
  claim @outline.parents.size == @images.size and is_code_before(@code_before, @outline, @images)
  claim have_stayed(@stayed, @new_links, @images)

// A node that an orphan can stand beside: where it started in the source, and what it is now.
data Neighbor { start: Position, image: Size }

pub fn Rewrite.new(
  outline: Outline,
  old_links: [Link],
  new_links: [Link],
  take images: List<Size?>,
  pairs: [(Size, Size)],
) -> Rewrite {
  require images.size == old_links.size, images.size > 0
  proved require every image in images { (image else file) < new_links.size }
  proved require parents_come_first(old_links)
    and parents_come_first(new_links)
    and parents_have_children(new_links)
  proved require outline.parents.size == old_links.size
  proved require every pair in pairs { pair.0 < images.size and pair.1 < new_links.size }
  claim identical(result.outline, outline)
  claim result.old_links == old_links
    and result.new_links == new_links
    and result.images.size == old_links.size
  claim every node, image in old images {
    result.images[node] == if node == file { image else file } else { image }
  }

  claim are_first_in_place(result.in_place, old_links, new_links, result.images, pairs)

  if images[file] is none { images[file] = file }
  in_place = find_in_place(old_links, new_links, images, pairs)
  heirs = find_heirs(old_links, images)
  code_before = find_code_before(outline, images)
  stayed = find_stayed(outline, old_links, new_links, images, heirs, pairs)
  Rewrite { outline, old_links, new_links, images, in_place, heirs, code_before, stayed }
}

fn find_in_place(
  old_links: [Link],
  new_links: [Link],
  images: [Size?],
  pairs: [(Size, Size)],
) -> List<Size?> {
  claim are_first_in_place(result, old_links, new_links, images, pairs)

  var in_place = List<Size?>.filled(old_links.size, none)
  for at, (node, image) in pairs {
    invariant are_first_in_place(in_place, old_links, new_links, images, pairs[..at])

    is_in_place = image != file and images[old_links[node].parent] == new_links[image].parent
    if is_in_place and in_place[node] is none { in_place[node] = image }
  }

  in_place
}

fn find_heirs(old_links: [Link], images: [Size?]) -> List<Size> {
  var heirs = List<Size>()
  for node, link in old_links {
    above = if node == file { file } else { heirs[link.parent] }
    is_flattened = images[node] == images[above] and old_links[above].is_container
    heirs.push(if images[node] is none or is_flattened { above } else { node })
  }

  heirs
}

fn find_code_before(outline: Outline, images: [Size?]) -> List<Edge?> {
  claim is_code_before(result, outline, images)

  var code_before: List<Edge?> = [none]
  for index, edge in outline.edges {
    invariant code_before.size == index + 1
      and every count, last in code_before { is_last_code(last, count, outline, images) }

    is_code = images[edge.node] is not none and outline.has_own_code(index)
    code_before.push(if is_code { edge } else { code_before[index] })
  }

  code_before
}

// For each new node, returns the nearest node above it that the rewrite didn't make from nothing.
// A node that's mapped to its wrapper, and then to itself, has just the wrapper for a host.
fn find_hosts(new_links: [Link], images: [Size?], pairs: [(Size, Size)]) -> List<Size> {
  proved require parents_come_first(new_links)
  proved require every pair in pairs { pair.0 < images.size and pair.1 < new_links.size }
  claim result.size == new_links.size
    and every node, host in result { is_within(new_links, node, host) }

  var first_copies = List.filled(new_links.size, List<Size?>())
  for (node, image) in pairs { first_copies[image].push(images[node]) }

  // Many nodes may be merged into one that has many children, so its list is only read once.
  var hosts = List<Size>(), is_host = List<Bool>()
  for node, link in new_links {
    host = if node == file or is_host[link.parent] { link.parent } else { hosts[link.parent] }
    hosts.push(host)
    is_host.push(first_copies[node].any(first => first != host))
  }

  hosts
}

// For each old node, returns the copy that's still in its parent's heir, with at most new nodes
// wrapped around it. One that went anywhere else would take an orphan to a place that it has
// nothing to do with.
fn find_copies_left(
  old_links: [Link],
  new_links: [Link],
  images: [Size?],
  heirs: [Size],
  pairs: [(Size, Size)],
) -> List<Size?> {
  proved require parents_come_first(new_links)
  proved require every pair in pairs { pair.0 < images.size and pair.1 < new_links.size }
  claim are_copies_left(result, old_links, new_links, images, heirs)

  hosts = find_hosts(new_links, images, pairs)
  var is_first_copy = List.filled(new_links.size, false)
  for (node, image) in pairs {
    if images[node] == image { is_first_copy[image] = true }
  }

  var left = List<Size?>.filled(old_links.size, none)
  for (node, image) in pairs {
    invariant are_copies_left(left, old_links, new_links, images, heirs)

    host = hosts[image]
    if image == file or images[heirs[old_links[node].parent]] != host { continue }

    // A later copy that's merged with another node would put an orphan among that node's comments.
    if is_first_copy[image] and images[node] != image { continue }

    // The first copy wins, unless it's wrapped and this one isn't.
    is_better = left[node].map(first => {
      new_links[first].parent != host and new_links[image].parent == host
    })

    if is_better else true { left[node] = image }
  }

  left
}

fn find_stayed(
  outline: Outline,
  old_links: [Link],
  new_links: [Link],
  images: [Size?],
  heirs: [Size],
  pairs: [(Size, Size)],
) -> List<List<Neighbor>> {
  proved require parents_come_first(new_links) and images.size == old_links.size
  proved require every image in images { (image else file) < new_links.size }
  proved require every pair in pairs { pair.0 < images.size and pair.1 < new_links.size }
  claim have_stayed(result, new_links, images)

  left = find_copies_left(old_links, new_links, images, heirs, pairs)
  var stayed = List.filled(old_links.size, List<Neighbor>())
  for edge in outline.edges {
    invariant have_stayed(stayed, new_links, images)

    if edge.is_start and left[edge.node] is some(image) {
      stayed[heirs[old_links[edge.node].parent]].push(Neighbor { start: edge.position, image })
    }
  }

  // If none stayed, a child may have replaced its heir, as when "a and b" becomes "a".
  for edge in outline.edges {
    invariant have_stayed(stayed, new_links, images)

    heir = heirs[old_links[edge.node].parent]
    if edge.is_start
        and stayed[heir].is_empty()
        and heirs[edge.node] == edge.node
        and images[edge.node] is some(image)
        and images[heir] == image {
      stayed[heir].push(Neighbor { start: edge.position, image })
    }
  }

  stayed
}

// Returns a home for each comment, by its own position and old home. They have to be in source
// order.
pub fn Rewrite.new_homes(self, old_homes: [Numbered]) -> List<Home> {
  proved require every each in old_homes { each.home.fits(@old_links) }
  proved require every each in old_homes { each.home.node < @images.size }
  claim never panics
  claim @are_new_homes(old_homes, result)

  at_keywords = @keep_at_keywords(old_homes)
  homes = List.filled_by(old_homes.size, at => {
    at_keywords[at] else @new_home(old_homes[at].comment, old_homes[at].home)
  })

  // For each new node, the last comment that's still at one of its keywords, or that ends a
  // line at its opening.
  var last_kept = List<Size>.filled(@new_links.size, 0)
  for at, home in homes {
    invariant last_kept.size == @new_links.size and every node, last in last_kept {
      last == 0
        or (last < at
          and homes[last].node == node
          and (at_keywords[last] is not none or ends_line_within(old_homes, homes, last)))
    }

    invariant every done in 0..at {
      if ends_line_within(old_homes, homes, done) { done <= last_kept[homes[done].node] }
    }

    if at_keywords[at] is not none or ends_opening_line(old_homes[at].comment, home) {
      last_kept[home.node] = at
    }
  }

  in_order = List.filled_by(homes.size, at => {
    home = homes[at]

    // An owner's comments stay in order, so one that trailed the node would drag those after it.
    if home.side == :trailing and at < last_kept[home.node] {
      Home { ..home, side: :opening }
    } else {
      home
    }
  })

  proof holding_back_keeps_rules(self, old_homes, homes, in_order)
  in_order
}

// Whether the comment ends the line that opens its new owner. It may have come there from a deleted
// node, or from inside a container that was empty.
fn ends_opening_line(comment: Comment, home: Home) -> Bool {
  home.side == :opening and not home.is_orphan and comment.ends_line()
}

// Returns the new home of each comment that follows a keyword, if the keyword is still there.
fn Rewrite.keep_at_keywords(self, old_homes: [Numbered]) -> List<Home?> {
  proved require every each in old_homes { each.home.fits(@old_links) }
  proved require every each in old_homes { each.home.node < @images.size }
  claim result.size == old_homes.size
    and every at, each in result { @may_keep(old_homes[at].comment, old_homes[at].home, each) }
  claim are_uncrossed(result)
  claim every at in 0..result.size { @is_kept_between(old_homes, result, at) }

  var kept = List<Home?>(), furthest_child = List<Size>.filled(@new_links.size, 0)
  for at, numbered in old_homes {
    invariant kept.size == at and are_uncrossed(kept)
    invariant every done, each in kept {
      @may_keep(old_homes[done].comment, old_homes[done].home, each)
    }

    invariant every done in 0..at { @is_kept_between(old_homes, kept, done) }
    invariant every node, child in furthest_child {
      child == 0 or any each in kept { each?.node == node and each?.next_child == child }
    }

    invariant furthest_child.size == @new_links.size and every each in kept {
      if each is some(Home { node, next_child: some(child), .. }) { child <= furthest_child[node] }
    }

    var home = @at_keyword(numbered.home)

    // A child that was moved ahead of an earlier comment's can't take its own comment along.
    if home is some(Home { node, next_child: some(child), .. }) {
      if child < furthest_child[node] { home = none } else { furthest_child[node] = child }
    }

    kept.push(home)
  }

  kept
}

// A keyword between two children is taken to be there while the child after it is. One before the
// first child or after the last is there while the node has any children.
fn Rewrite.at_keyword(self, old_home: Home) -> Home? {
  proved require old_home.node < @images.size

  node = try @images[old_home.node]
  if not @new_links[node].has_children { return none }
  if old_home.next_child is some(old_child) {
    return Home { node, side: :between, next_child: try @in_place[old_child] }
  }

  if old_home.side is :opening | :closing { Home { node, side: old_home.side } } else { none }
}

fn Rewrite.new_home(self, comment: Comment, old_home: Home) -> Home {
  proved require old_home.node < @images.size
  claim @may_move(old_home, result) and result.next_child is none
  claim if @images[old_home.node] is some(image) {
    if old_home.side == :between {
      result.is_orphan
    } else {
      result.side == @settled(image, old_home.side, comment)
    }
  } else if not comment.ends_line() {
    result.is_orphan
  } else if result.is_orphan {
    @is_line_gone(comment.span.start)
  } else {
    @is_rest_of_line(comment.span.start, result)
  }

  if @images[old_home.node] is some(image) {
    if old_home.side is :leading | :trailing { return Home { node: image, side: old_home.side } }

    // One that stood between two children only gets here if its keyword is gone.
    if old_home.side != :between { return @within(image, comment) }
  } else if comment.ends_line() and @rest_of_line(comment) is some(home) {
    return home
  }

  @left_behind(comment, @heirs[old_home.node])
}

// Returns a home with the nearest code that's left before the comment on its line, if there is any.
fn Rewrite.rest_of_line(self, comment: Comment) -> Home? {
  proved require comment.ends_line()
  claim if result is some(home) {
    @is_rest_of_line(comment.span.start, home)
      and home.fits(@new_links)
      and not home.is_orphan
      and home.next_child is none
  } else {
    @is_line_gone(comment.span.start)
  }

  edge = try @code_before[@outline.edges_before(comment.span.start)]
  if edge.position.line != comment.span.start.line { return none }
  prove @has_no_code_between(edge.position, comment.span.start)
  node = @image(edge.node)
  if edge.is_start { @within(node, comment) } else { Home { node, side: :trailing } }
}

// Returns an orphan's home, where the deleted code stood.
fn Rewrite.left_behind(self, comment: Comment, heir: Size) -> Home {
  neighbors = @stayed[heir]
  before = neighbors.partition_point(each => each.start <= comment.span.start)
  if neighbors.get(before) is some(next) {
    Home { node: next.image, side: :leading, is_orphan: true }
  } else if neighbors.last() is some(previous) {
    Home { node: previous.image, side: :trailing, is_orphan: true }
  } else {
    @within(@image(heir), comment, is_orphan: true)
  }
}

fn Rewrite.image(self, node: Size) -> Size { @images[node] else panic("this node wasn't deleted") }

// Returns the home of a comment that belongs somewhere within a new node. Its side depends on what
// that is now, since a container may have been filled, emptied or replaced by something else.
fn Rewrite.within(self, node: Size, comment: Comment, is_orphan: Bool = false) -> Home {
  Home { node, side: side_within(@new_links[node], is_given_a_line(comment, is_orphan)), is_orphan }
}
