// Chooses each comment's owner, from its neighbors and the lines between them.

part proofs/classify

import ./numbers { Home }
import ./outline { Gap, Outline }
import ./places { is_given_a_line }
import ./problem { Problem }
import ./sides { side_within }
import ./span { Comment, Position }
import ./tree { Link, file, parents_have_children }

// Returns a home for each comment. They have to be in source order.
pub fn classify(comments: [Comment], links: [Link], outline: Outline) -> List<Home> fails Problem {
  proved require outline.parents == links.map(link => link.parent) and parents_have_children(links)
  proved require every comment in comments { comment.span.has_width() }
  proved require every later in 0..comments.size {
    every earlier in 0..later { comments[earlier].span.start < comments[later].span.start }
  }

  claim fails == any comment in comments {
    any span in outline.spans { span.cuts(comment.span) }
  }

  claim if succeeds { result.size == comments.size }
  claim if succeeds {
    every home in result { home.fits(links) and not home.is_orphan }
  }

  claim if succeeds {
    every at, home in result {
      if comments[at].ends_line() { is_with_its_line(home, comments[at], outline) }
    }
  }

  claim if succeeds { follow_their_children(result, outline) }
  claim if succeeds {
    every at, home in result { passes_no_child(home, comments[at], outline) }
  }

  gaps = comments.map(comment => outline.gap_around(comment.span))
  line_homes =
    List.filled_by(comments.size, at => line_home(comments[at], gaps[at], links, outline))
  var looks_back = List<Bool>()
  runs = gaps.chunks_by(gap => gap.index)
  for done, same_gap in runs {
    invariant looks_back.size <= gaps.size
      and runs[done..] == gaps[looks_back.size..].chunks_by(gap => gap.index)

    invariant every at, each in looks_back { has_a_side(gaps[at], each) }

    start = looks_back.size
    end = start + same_gap.size
    prove same_gap == gaps[start..end]
    split = split_point(comments[start..end], line_homes[start..end], same_gap[0])
    prove every gap in same_gap { gap.index == same_gap[0].index }
    prove every at, gap in same_gap { has_a_side(gap, at < split) }
    for at in 0..same_gap.size { looks_back.push(at < split) }
  }

  var homes = List<Home>()
  for at, gap in gaps {
    invariant homes.size == at and follow_their_children(homes, outline)
    invariant every done, home in homes { is_in_place(home, comments[done], links, outline) }

    // Looking back from below a keyword's comment, a comment finds that one, and shares its place.
    is_below_keyword = at > 0
      and gaps[at - 1] == gap
      and homes[at - 1].node == gap.around
      and homes[at - 1].side is :opening | :between | :closing
    homes.push(
      if line_homes[at] is some(home) {
        home
      } else if looks_back[at] and is_below_keyword {
        homes[at - 1]
      } else {
        neighbor_home(comments[at], gap, looks_back[at], links, proof_only(outline))
      }
    )
  }

  homes
}

// Returns the home of a comment that ends a line, and none for any other.
fn line_home(comment: Comment, gap: Gap, links: [Link], outline: Outline) -> Home? {
  proved require outline.parents == links.map(link => link.parent) and parents_have_children(links)
  proved require comment.span.has_width() and outline.is_gap_of(gap, comment.span)
  claim (result is not none) == comment.ends_line()
  claim if result is some(home) {
    is_in_place(home, comment, links, outline)
      and if home.next_child is some(child) {
        outline.is_next_child(child, home.node, comment.span.start)
      }
  }

  if not comment.ends_line() { return none }
  if not links[gap.around].has_children { return home_within(comment, gap, links) }

  start = comment.span.start
  if gap.previous is some(edge) and edge.position.line == start.line {
    return Home { node: edge.subject, side: :trailing }
  }

  // No child ends on this line, so the code is a bracket or a keyword of the node around it.
  if not outline.has_child_above(gap, start.line) {
    return Home { node: gap.around, side: :opening }
  }

  next_child = outline.child_after(gap, start)
  Home { node: gap.around, side: if next_child is none { :closing } else { :between }, next_child }
}

// Returns the home of a comment that doesn't end a line.
fn neighbor_home(
  comment: Comment,
  gap: Gap,
  looks_back: Bool,
  links: [Link],
  outline: ProofOnly<Outline>,
) -> Home {
  proved require outline.parents == links.map(link => link.parent) and parents_have_children(links)
  proved require comment.span.has_width() and outline.is_gap_of(gap, comment.span)
  proved require not comment.ends_line() and has_a_side(gap, looks_back)
  claim is_in_place(result, comment, links, outline) and result.next_child is none

  if gap.previous is none and gap.next is none { return home_within(comment, gap, links) }

  // A file's header and footer look toward a side that has no neighbor. So does a comment that's
  // held back above a keyword, if the children before that have no width.
  if looks_back {
    if gap.previous is some(edge) { return Home { node: edge.node, side: :trailing } }
    Home { node: gap.around, side: if gap.around == file { :leading } else { :opening } }
  } else {
    if gap.next is some(edge) { return Home { node: edge.subject, side: :leading } }
    Home { node: file, side: :trailing }
  }
}

fn home_within(comment: Comment, gap: Gap, links: [Link]) -> Home {
  starts_line = is_given_a_line(comment, is_orphan: false)
  Home { node: gap.around, side: side_within(links[gap.around], starts_line) }
}

// Returns how many of a gap's comments go with what's before them. The rest go with what's after.
fn split_point(run: [Comment], line_homes: [Home?], gap: Gap) -> Int {
  proved require run.size > 0
  claim every at in 0..run.size { has_a_side(gap, at < result) }

  held_back = count_held_back(line_homes)
  if gap.around != file {
    if gap.next is none { return run.size }
    if gap.previous is none { return held_back }
  }

  // spaces[i] comes just before run[i], so a split there leaves i comments behind it.
  spaces = spaces_around(run, gap)
  previous = gap.previous
    else return max(held_back, spaces.find_last_where(space => space.skips_line()) else 0)

  if gap.next is none {
    // A footer is below the last line of code that has a comment.
    below = (run.find_last_where(comment => comment.ends_line()) else -1) + 1
    return spaces[below..].find_where(space => space.skips_line()).map(at => below + at)
      else run.size
  }

  max(held_back, min(clearest_break(spaces), count_before_keyword(run, previous.position.line)))
}

// Counts a gap's comments before the first keyword's comment that comes after a child, which they
// would pass if they led the next one. Children of no width give a gap several such firsts, and
// then it's the last of those.
fn count_held_back(line_homes: [Home?]) -> Int {
  var count = 0, place: Home? = none
  for at, each in line_homes {
    if each is some(home) and home.side is :between | :closing and home != place {
      count = at
      place = home
    }
  }

  count
}

// Returns the space that best parts two neighbors.
fn clearest_break(spaces: [Space]) -> Int {
  proved require spaces.size > 0

  if spaces.find_where(space => space.skips_line()) is some(at) { return at }
  if spaces.find_where(space => space.lines > 0) is some(at) { return at }

  // All of it is on one line. In "a /* x */, /* y */ b", the comma makes the widest space.
  spaces.find_min_by(space => -space.columns) else panic("a run has a space at each end")
}

// Counts a gap's comments up to the first that follows code, such as "else:", which is below the
// line where the previous node ends. The rest would have to pass that code to trail the node.
fn count_before_keyword(run: [Comment], line: Size) -> Int {
  for at, comment in run {
    if comment.span.start.line == line { continue }
    if comment.has_code_before { return at }
    is_last_on_line = run.get(at + 1)?.span.start.line != comment.span.end.line
    if comment.has_code_after and is_last_on_line { return at + 1 }
  }

  run.size
}

// The distance between two neighbors in a gap. `columns` only means something when `lines` is 0.
data Space { lines: Int = 0, columns: Int = 0 } where columns > Int.min_value()

// A line that's skipped is blank, or holds only something like "else", which parts them as well.
fn Space.skips_line(self) -> Bool { @lines > 1 }

fn space_between(end: Position, start: Position) -> Space {
  Space { lines: start.line - end.line, columns: start.column - end.column }
}

// Returns the space before each comment, and the one after the last. There's none beside a bracket.
fn spaces_around(run: [Comment], gap: Gap) -> List<Space> {
  proved require run.size > 0

  var spaces = List<Space>(), last_end = gap.previous?.position
  for comment in run {
    spaces.push(last_end.map(end => space_between(end, comment.span.start)) else Space {})
    last_end = comment.span.end
  }

  end = run[run.size - 1].span.end
  spaces.push(gap.next.map(edge => space_between(end, edge.position)) else Space {})
  spaces
}
