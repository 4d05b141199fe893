// A slow, plain version of README.md's rules. It shares no code with the package, and finds
// everything by searching the list of nodes.
import comments { Comment, Node, Placed, Position, Side }
import random
import ./draw { Rewrite, draw_attached, draw_rewrite }
import ./sketch { Sketch }

type Old = Node<Text>

fn Sketch.children(self, id: Str) -> List<Old> {
  @nodes.filter(node => node.parent == id and node.span.start != node.span.end)
}

fn Sketch.parent(self, id: Str) -> Text {
  @nodes.first_where(node => node.id == id)?.parent else panic("the file has no parent")
}

fn Sketch.starts_with_child(self, node: Old) -> Bool {
  @children(node.id).any(child => child.span.start == node.span.start)
}

fn Sketch.is_body(self, node: Old) -> Bool {
  node.is_container
    and @starts_with_child(node)
    and @children(node.id).any(child => child.span.end == node.span.end)
}

fn Sketch.first_statement(self, node: Old) -> Text {
  if @is_body(node) { @first_statement(@children(node.id)[0]) } else { node.id }
}

fn Sketch.last_statement(self, node: Old) -> Text {
  child = @children(node.id).first_where(each => each.span.end == node.span.end) else return node.id
  inner = @last_statement(child)
  is_whole = inner == child.id and child.span.start.line == node.span.start.line
  if is_whole and not @is_body(node) { node.id } else { inner }
}

fn within(is_container: Bool, has_children: Bool, starts_line: Bool) -> Side {
  if has_children { return :opening }
  if is_container { :inside } else if starts_line { :leading } else { :trailing }
}

// Returns where a run of comments is parted, given the ends and starts that face each other in it.
fn parting(spaces: [(Position, Position)], is_footer: Bool) -> Position? {
  blank = spaces.first_where(((end, start)) => start.line > end.line + 1)
  if is_footer or blank is not none { return blank?.0 }
  if spaces.first_where(((end, start)) => start.line > end.line) is some(found) { return found.0 }
  widest = spaces.map(((end, start)) => start.column - end.column).max()
  spaces.first_where(((end, start)) => start.column - end.column == widest)?.0
}

// Returns the home of a comment that ends a line after the own code of a node with children.
fn Sketch.keyword_home(self, comment: Comment) -> Placed<Text>? {
  start = comment.span.start
  owner: Text = @nodes.last_where(node => node.span.covers(comment.span))?.id else "file"
  earlier = @children(owner).filter(node => node.span.end <= start)
  if comment.has_code_after
      or not comment.has_code_before
      or not @nodes.any(node => node.parent == owner)
      or earlier.any(node => node.span.end.line == start.line) {
    return none
  }

  children = @nodes.filter(node => node.parent == owner)
  if children[0].span.end.line >= start.line {
    return Placed<Text> { comment, owner, side: :opening }
  }

  next_child: Text? = children.first_where(node => node.span.start > start)?.id
  Placed<Text> {
    comment,
    owner,
    side: if next_child is none { :closing } else { :between },
    next_child,
  }
}

// Whether a comment shows that there's code before this one, on a line below the node's last.
fn Sketch.is_below_keyword(self, comment: Comment, node: Old) -> Bool {
  start = comment.span.start
  @comments.any(each => {
    each.span.start.line > node.span.end.line
      and each.span.start <= start
      and (each.has_code_before or (each.has_code_after and each.span.end.line < start.line))
  })
}

// Returns the home of a comment that's placed by a keyword's comment, with no child that has width
// between the two.
fn Sketch.home_by_keyword(self, comment: Comment) -> Placed<Text>? {
  if comment.ends_line() { return none }
  start = comment.span.start
  owner: Text = @nodes.last_where(node => node.span.covers(comment.span))?.id else "file"
  previous = @children(owner).last_where(node => node.span.end <= start)
  next = @children(owner).first_where(node => node.span.start > start)
  keywords = @comments.filter_map(each => @keyword_home(each)).filter(each => {
    at = each.comment.span.start
    each.owner == owner and (previous?.span.end else at) <= at <= (next?.span.start else at)
  })

  above = keywords.last_where(each => each.comment.span.start < start)
  below = keywords.filter(each => each.comment.span.start > start)
  is_above_first = below.any(each => {
    each.side != :opening and (each.side != above?.side or each.next_child != above?.next_child)
  })

  if above is some(keyword) {
    is_footer = owner == "file"
      and previous is not none
      and below.is_empty()
      and @has_blank_line(keyword.comment, comment)
    if is_above_first or (next is none and not is_footer) {
      return Placed<Text> { ..keyword, comment }
    }

    return none
  }

  if not is_above_first { return none }
  if previous is some(node) {
    return Placed<Text> { comment, owner: node.id, side: :trailing }
  }

  is_header = owner == "file" and next is not none
  Placed<Text> { comment, owner, side: if is_header { :leading } else { :opening } }
}

// Whether a line between the two has no comment.
fn Sketch.has_blank_line(self, first: Comment, last: Comment) -> Bool {
  for line in first.span.end.line..last.span.start.line {
    if not @comments.any(each => each.span.start.line <= line <= each.span.end.line) { return true }
  }

  false
}

// Returns the home of any other comment.
fn Sketch.home(self, comment: Comment) -> (Text, Side) {
  around = @nodes.last_where(node => {
    node.span.start <= comment.span.start and comment.span.end <= node.span.end
  })

  id: Text = around?.id else "file"
  has_children = @nodes.any(node => node.parent == id)
  inner = within(around?.is_container else true, has_children, not comment.has_code_before)
  children = @children(id)
  previous = children.last_where(node => node.span.end <= comment.span.start)
  next = children.first_where(node => node.span.start >= comment.span.end)
  if children.is_empty() { return (id, inner) }
  if comment.has_code_before and not comment.has_code_after {
    return (@last_statement(previous else panic("a child ends on this line")), :trailing)
  }

  var spans = @comments.map(each => each.span).filter(span => {
    span.start >= (previous?.span.end else span.start)
      and span.end <= (next?.span.start else span.end)
  })

  if previous is some(node) { spans.insert(0, node.span) }
  if next is some(node) { spans.push(node.span) }
  var spaces = List<(Position, Position)>()
  for at in 1..spans.size { spaces.push((spans[at - 1].end, spans[at].start)) }

  last = previous else {
    is_header = id == "file"
      and spaces.any(((end, start)) => end > comment.span.start and start.line > end.line + 1)
    return if is_header { (id, :leading) } else { (@first_statement(children[0]), :leading) }
  }

  if next is none and id != "file" { return (last.id, :trailing) }
  is_behind = (parting(spaces, next is none) is some(at) and at <= comment.span.start)
    or (next is not none and @is_below_keyword(comment, last))
  if not is_behind { return (last.id, :trailing) }
  if next is some(node) { (@first_statement(node), :leading) } else { (id, :trailing) }
}

// Returns the comment that this one continues, if any.
fn Sketch.continued(self, comment: Comment) -> Comment? {
  Position { line, column } = comment.span.start
  on_line = @comments.filter(each => each.span.start.line <= line <= each.span.end.line)
  if on_line.size > 1 or comment.has_code_before or comment.has_code_after { return none }
  other = try @comments.last_where(each => each.span.end.line == line - 1)
  if other.span.start != (Position { line: line - 1, column }) or comment.span.end.line != line {
    return none
  }

  around: Text = @nodes.last_where(node => node.span.covers(comment.span))?.id else "file"
  next = @children(around).first_where(node => node.span.start > comment.span.start)
  if next?.span.start.column == column { return none }
  if other.ends_line() or @continued(other) is not none { other } else { none }
}

// Takes the homes of the comments that aren't continuations, and adds those of the rest.
fn Sketch.with_continuations(self, homes: [Placed<Text>]) -> List<Placed<Text>> {
  @comments.map(comment => {
    var first = comment
    while @continued(first) is some(above) { first = above }
    placed = homes.first_where(each => each.comment == first) else panic("it has a home")
    Placed<Text> { ..placed, comment, is_continuation: first != comment }
  })
}

fn in_printing_order(homes: [Placed<Text>]) -> List<Placed<Text>> {
  List.filled_by(homes.size, at => {
    so_far = homes[..at + 1].filter(each => each.owner == homes[at].owner)
    last = so_far.sorted_by(each => Int(each.side))[so_far.size - 1]
    Placed<Text> { ..homes[at], side: last.side, next_child: last.next_child }
  })
}

fn Rewrite.within(self, id: Str, starts_line: Bool) -> Side {
  is_container = @nodes.first_where(node => node.id == id)?.is_container else true
  within(is_container, @nodes.any(node => node.parent == id), starts_line)
}

fn Rewrite.parent(self, id: Str) -> Text? { @nodes.first_where(node => node.id == id)?.parent }

// Returns the nearest node above it that a pair leads to, unless that's within its own first copy.
fn Rewrite.host(self, id: Str) -> Text? {
  parent = try @parent(id)
  above = @host(parent) else return parent
  if @mapping.any(pair => pair.1 == parent and @image(pair.0) != above) { parent } else { above }
}

// Returns the copy of an old node that's still in a new one.
fn Rewrite.copy_in(self, id: Str, host: Str) -> Text? {
  all = @mapping.filter(pair => pair.0 == id).map(pair => pair.1)
  copies = all.filter(each => {
    is_anothers = each != all[0] and @mapping.any(pair => @image(pair.0) == each)
    @host(each) == "{host}" and not is_anothers
  })

  found = try (copies.first_where(each => @parent(each) == "{host}") else copies.first())
  found
}

// Returns the old id and the image of the node, or else of its nearest ancestor that's left. One
// that's merged with the container around it isn't left.
fn Sketch.heir(self, id: Str, rewrite: Rewrite) -> (Text, Text) {
  if id == "file" {
    return (id, rewrite.image(id) else panic("the file is never deleted"))
  }

  above = @heir(@parent(id), rewrite)
  image = rewrite.image(id) else return above
  is_in_container = @nodes.first_where(node => node.id == above.0)?.is_container else true
  if image == above.1 and is_in_container { above } else { (id, image) }
}

// Returns the starts and new ids of the nodes that an orphan may stand beside.
fn Sketch.neighbors(self, heir: Str, host: Str, rewrite: Rewrite) -> List<(Position, Text)> {
  below = @nodes.filter(node => {
    node.span.start != node.span.end and @heir(node.parent, rewrite).0 == heir
  })

  found = below.filter_map(node => rewrite.copy_in(node.id, host).map(id => (node.span.start, id)))
  if not found.is_empty() { return found }
  successor =
    below.first_where(node => @heir(node.id, rewrite) == (node.id, "{host}")) else return []
  [(successor.span.start, host)]
}

fn Sketch.rehome(self, placed: Placed<Text>, rewrite: Rewrite) -> Placed<Text> {
  comment = placed.comment
  if placed.side != :between and rewrite.image(placed.owner) is some(owner) {
    inner = rewrite.within(owner, not comment.has_code_before)
    side = if placed.side is :leading | :trailing { placed.side } else { inner }
    return Placed<Text> { comment, owner, side }
  }

  var on_line = List<((Position, Bool), Text, Side)>()
  for node in @nodes {
    image = rewrite.image(node.id) else continue
    if node.span.start == node.span.end { continue }
    if not @starts_with_child(node) {
      on_line.push(((node.span.start, true), image, rewrite.within(image, starts_line: false)))
    }

    if @last_statement(node) == node.id { on_line.push(((node.span.end, false), image, :trailing)) }
  }

  on_line.retain(
    (((at, _), _, _)) => at.line == comment.span.start.line and at <= comment.span.start
  )
  is_line_end = comment.has_code_before and not comment.has_code_after
  if is_line_end and on_line.max_by(each => each.0) is some((_, owner, side)) {
    return Placed<Text> { comment, owner, side }
  }

  (heir, heir_image) = @heir(placed.owner, rewrite)
  neighbors = @neighbors(heir, heir_image, rewrite)
  before: Text? = neighbors.last()?.1
  if neighbors.first_where(each => each.0 > comment.span.start) is some((_, owner)) {
    return Placed<Text> { comment, owner, side: :leading, is_orphan: true }
  }

  starts_line = is_line_end or not comment.has_code_before
  side = if before is none { rewrite.within(heir_image, starts_line) } else { :trailing }
  Placed<Text> { comment, owner: before else heir_image, side, is_orphan: true }
}

// Returns the new home of a comment whose keyword is still there, given the earlier such comments.
fn Sketch.stays(
  self,
  placed: Placed<Text>,
  rewrite: Rewrite,
  earlier: [Placed<Text>],
) -> Placed<Text>? {
  owner = try rewrite.image(placed.owner)
  children = rewrite.nodes.filter(node => node.parent == owner).map(node => node.id)
  if placed.next_child is some(old_child) {
    (_, child) =
      try rewrite.mapping.first_where(pair => pair.0 == old_child and children.has(pair.1))
    later = children[(try children.find(child)) + 1..]
    if earlier.any(each => each.next_child is some(id) and later.has(id)) { return none }
    return Placed<Text> { ..placed, owner, next_child: child }
  }

  if children.is_empty() { return none }
  if placed.side is :opening | :closing { return Placed<Text> { ..placed, owner } }
  if placed.side == :inside and placed.comment.ends_line() {
    return Placed<Text> { ..placed, owner, side: :opening }
  }

  none
}

fn Sketch.rehome_all(self, homes: [Placed<Text>], rewrite: Rewrite) -> List<Placed<Text>> {
  var stayed = List<Placed<Text>>()
  for placed in homes {
    if @stays(placed, rewrite, stayed) is some(home) { stayed.push(home) }
  }

  // A comment whose node is gone also holds earlier ones back, if its line starts its new owner.
  for placed in homes.filter(each => rewrite.image(each.owner) is none) {
    home = @rehome(placed, rewrite)
    if home.side == :opening and not home.is_orphan { stayed.push(home) }
  }

  in_printing_order(homes.map(placed => {
    if stayed.first_where(each => each.comment == placed.comment) is some(home) { return home }
    home = @rehome(placed, rewrite)
    is_in_the_way = home.side == :trailing
      and stayed.any(
        each => each.owner == home.owner and each.comment.span.start > home.comment.span.start
      )
    if is_in_the_way { Placed<Text> { ..home, side: :opening } } else { home }
  }))
}

test "the package agrees with the plain version" (seed: u32) {
  var rng = random.new(seed)
  for _ in 0..10 {
    (sketch, attached) = draw_attached(edit rng)
    firsts = sketch.comments.filter(comment => sketch.continued(comment) is none)
    expected = in_printing_order(firsts.map(comment => {
      if sketch.keyword_home(comment) is some(placed) { return placed }
      if sketch.home_by_keyword(comment) is some(placed) { return placed }
      (owner, side) = sketch.home(comment)
      Placed<Text> { comment, owner, side }
    }))

    expect attached.homes.all == sketch.with_continuations(expected)

    rewrite = draw_rewrite(sketch, edit rng)
    expect attached.rehome("file", rewrite.nodes, rewrite.mapping).all
      == sketch.with_continuations(sketch.rehome_all(expected, rewrite))
  }
}
