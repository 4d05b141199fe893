// Keeps each owner's comments in their original order, across its sides.

import ./places { Placed }
import ./sides { Side }

// When two nodes are merged, the second one's leading comment would be printed before the first
// one's trailing comment. So a comment moves on to the furthest side that its owner has used.
pub fn keep_printing_order<Id: Key + Copy + Owned>(edit all: List<Placed<Id>>) {
  claim is_in_printing_order(all) and only_moved_on(old all, all)

  var furthest = Map<Id, (Side, Id?)>()
  for at, edit placed in all {
    invariant only_moved_on((old all)[..at], all[..at]) and all[at..] == (old all)[at..]
    invariant every done in (old all)[..at] { furthest.has(done.owner) }
    invariant every owner, place in furthest {
      any source in 0..at {
        is_furthest(old all, at, source, owner)
          and place == ((old all)[source].side, (old all)[source].next_child)
      }
    }

    if furthest.get(placed.owner) is some((side, next_child)) and Int(side) > Int(placed.side) {
      placed.side = side
      placed.next_child = next_child
    }

    furthest[placed.owner] = (placed.side, placed.next_child)
  }
}

// No comment is on an earlier side of its owner than one that's before it in the list.
pub spec fn is_in_printing_order<Id: Key + Copy + Owned>(all: [Placed<Id>]) -> Bool {
  every later in 0..all.size {
    every earlier in 0..later {
      if all[earlier].owner == all[later].owner { Int(all[earlier].side) <= Int(all[later].side) }
    }
  }
}

// Nothing has changed but places. A comment keeps its own, unless an earlier one of its owner is on
// a later side, and then it joins the last of those that are furthest on.
pub spec fn only_moved_on<Id: Key + Copy + Owned>(
  before: [Placed<Id>],
  after: [Placed<Id>],
) -> Bool {
  after.size == before.size and every at, placed in after {
    placed == Placed { ..before[at], side: placed.side, next_child: placed.next_child }
      and any source in 0..at + 1 {
        is_furthest(before, at + 1, source, placed.owner)
          and placed.side == before[source].side
          and placed.next_child == before[source].next_child
      }
  }
}

// Of the first `count` comments, it's the owner's last one on the furthest side that it has used.
spec fn is_furthest<Id: Key + Copy + Owned>(
  all: [Placed<Id>],
  count: Int,
  source: Int,
  owner: Id,
) -> Bool {
  0 <= source < count <= all.size and all[source].owner == owner and every other in 0..count {
    if all[other].owner == owner {
      (Int(all[other].side), other) <= (Int(all[source].side), source)
    }
  }
}
