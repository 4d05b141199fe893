import ./span { Comment, Position, Span }

fn placed(text: Str, owner: Int, side: Side) -> Placed<Int> {
  at = Position { line: 1, column: 1 }
  span = Span { start: at, end: at }
  comment = Comment { text, span, has_code_before: true, has_code_after: false }
  Placed { comment, owner, side }
}

fn gathered(all: [Placed<Int>]) -> Homes<Int> {
  var tree = Tree<Int>.new(0)
  for id in 1..=3 { tree.add(id, 0, false) }
  gather<Int>(all, Frozen.of(tree), all.map(_ => Margins { above: false, below: false }))
}

fn texts(found: [Placed<Int>]) -> List<Text> { found.map(each => each.comment.text) }

test "comments are found by owner and side, in order" {
  homes = gathered([
    placed("a", 1, :leading),
    placed("b", 2, :leading),
    placed("c", 1, :leading),
    placed("d", 1, :trailing),
  ])

  expect texts(homes.at(1, :leading)) == ["a", "c"]
  expect texts(homes.at(1, :trailing)) == ["d"]
  expect homes.at(2, :trailing).is_empty() and homes.at(3, :leading).is_empty()
}

test "a later comment isn't printed before an earlier one of the same owner" {
  homes = gathered([placed("a", 1, :trailing), placed("b", 2, :leading), placed("c", 1, :leading)])

  expect texts(homes.at(1, :trailing)) == ["a", "c"]
  expect texts(homes.at(2, :leading)) == ["b"]
}

test "a comment that ended a line starts one once it's an orphan" {
  kept = placed("a", 1, :trailing)
  expect not kept.starts_line() and Placed { ..kept, is_orphan: true }.starts_line()
}

test "any other comment starts a line just if it did before" {
  (has_code_before, has_code_after) = each((false, false), (false, true), (true, true))
  var other = Placed { ..placed("a", 1, :leading), is_orphan: each(false, true) }
  other.comment.has_code_before = has_code_before
  other.comment.has_code_after = has_code_after
  expect other.starts_line() == not has_code_before
}
