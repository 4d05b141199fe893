// Orders the comments as a printer that walked the tree would come to them.

import ../numbers { Home, Numbered }
import ./layout { Layout }

// Takes the comments in source order, and returns their indexes in turn.
pub fn in_turn(comments: [Numbered], layout: Layout) -> List<Size> {
  proved require share_their_homes(comments)
  claim may_be_printed(result, comments)

  turns = find_turns(comments, layout)
  var order = List<Size>.filled_by(comments.size, at => at)
  prove order == range_list(0, comments.size)
  order.sort_by(at => (turns[at], at))
  prove every done, at in order {
    if comments[at].is_continuation { done > 0 and order[done - 1] == at - 1 }
  } by {
    ties_are_adjacent(order, turns, done)
  }

  order
}

// No comment has its turn before an earlier one of its owner, even if the printer has reordered the
// children that they're between.
fn find_turns(comments: [Numbered], layout: Layout) -> List<Int> {
  proved require share_their_homes(comments)
  claim result.size == comments.size and every later in 0..result.size {
    every earlier in 0..later {
      if comments[earlier].home.node == comments[later].home.node {
        result[earlier] <= result[later]
      }
    }
  }

  claim every at in 1..result.size {
    if comments[at].is_continuation { result[at] == result[at - 1] }
  }

  var turns = List<Int>(), latest = List.filled(layout.turns.size, 0)
  for at, each in comments {
    invariant turns.size == at and every done, turn in turns {
      comments[done].home.node < latest.size and turn <= latest[comments[done].home.node]
    }

    home = each.home
    latest[home.node] = max(latest[home.node], turn_of(home, layout))
    turns.push(latest[home.node])
  }

  turns
}

// Returns when a printer that walked the tree would come to a place.
fn turn_of(home: Home, layout: Layout) -> Int {
  if home.next_child is some(child) { return layout.turns[child].0 - 1 }
  (entry, exit) = layout.turns[home.node]
  if home.side is :closing | :trailing { exit } else { entry }
}

// The order has each comment's index once. An owner's are in source order, and a continuation comes
// straight after the comment that it continues.
pub spec fn may_be_printed(order: [Size], comments: [Numbered]) -> Bool {
  order.size == comments.size
    and is_permutation(order, range_list(0, comments.size))
    and (every at in order { at < comments.size })
    and every done, at in order {
      (if comments[at].is_continuation { done > 0 and order[done - 1] == at - 1 })
        and every earlier in 0..done {
          comments[order[earlier]].home.node != comments[at].home.node or order[earlier] < at
        }
    }
}

// Each continuation has the home of the comment before it. Neither has a line break, or code after
// it.
pub spec fn share_their_homes(comments: [Numbered]) -> Bool {
  every at, each in comments {
    if each.is_continuation {
      at > 0
        and each.home == comments[at - 1].home
        and not (each.comment.has_code_after or comments[at - 1].comment.has_code_after)
        and not each.comment.text.has('\n')
    }
  }
}

// Nothing is sorted between two comments that are neighbors in the source and share a turn.
proof fn ties_are_adjacent(order: [Size], turns: [Int], done: Int) {
  require is_permutation(order, range_list(0, turns.size)), 0 <= done < order.size
  require every later in 0..order.size {
    every earlier in 0..later {
      (turns[order[earlier]], order[earlier]) <= (turns[order[later]], order[later])
    }
  }

  spec at = order[done]
  claim if at > 0 and turns[at] == turns[at - 1] { done > 0 and order[done - 1] == at - 1 }

  if at > 0 { prove range_list(0, turns.size)[at - 1] == at - 1 }
}
