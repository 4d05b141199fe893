// What each stage of `Page.arrange` leaves for the next.

part of spots

spec fn are_wanted(wanted: [Spot], comments: [Numbered], code: [u8]) -> Bool {
  wanted.size == comments.size and every at, spot in wanted {
    spot.fits(code) and (spot.slot != :at_point or comments[at].comment.has_code_after)
  }
}

spec fn only_orphans_raised(
  before: [Spot],
  after: [Spot],
  comments: [Numbered],
  code: [u8],
) -> Bool {
  after.size == before.size and every at, spot in after {
    spot == before[at]
      or (comments.get(at)?.comment.has_code_after == true
        and spot.slot.is_own_line()
        and spot.fits(code))
  }
}

// An owner's spots never go back, and a comment that spans lines isn't the second at a line's end.
// A continuation that comes straight after its comment shares that one's spot.
spec fn are_taken(taken: [(Size, Spot)], comments: [Numbered], code: [u8]) -> Bool {
  (every each in taken { each.0 < comments.size and each.1.fits(code) })
    and every later, (at, spot) in taken {
      each = comments[at]
      (if not each.is_continuation {
        spot.slot != :at_point or each.comment.has_code_after
      } else if later > 0 and taken[later - 1].0 == at - 1 {
        spot == taken[later - 1].1
      })
        and every earlier in 0..later {
          other = taken[earlier]
          (comments[other.0].home.node != each.home.node or other.1.rank() <= spot.rank())
            and if other.1.slot == :line_end and other.1.rank() == spot.rank() {
              not each.comment.text.has('\n')
            }
        }
    }
}

// The list is in the order of its spots, and those that share one are in the order that they had.
spec fn is_sorted_by_spot(sorted: [(Size, Spot)], taken: [(Size, Spot)]) -> Bool {
  is_permutation(sorted, taken) and every later in 0..sorted.size {
    every earlier in 0..later {
      sorted[earlier].1.rank() < sorted[later].1.rank()
        or (sorted[earlier].1.rank() == sorted[later].1.rank()
          and appears_before(taken, sorted[earlier], sorted[later]))
    }
  }
}

// What the walk kept in order is still in order once the comments are sorted by their spots.
proof fn sorting_keeps_order(
  taken: [(Size, Spot)],
  sorted: [(Size, Spot)],
  comments: [Numbered],
  code: [u8],
) {
  require may_be_printed(taken.map(each => each.0), comments), are_taken(taken, comments, code)
  require is_sorted_by_spot(sorted, taken)
  claim may_be_printed(sorted.map(each => each.0), comments)
  claim every later in 0..sorted.size {
    every earlier in 0..later { may_precede(comments, sorted[earlier], sorted[later]) }
  }

  permutation_map(sorted, taken, each => each.0)
  prove every later in 0..sorted.size {
    every earlier in 0..later { may_precede(comments, sorted[earlier], sorted[later]) }
  }

  prove every done, (at, _) in sorted {
    if comments[at].is_continuation { done > 0 and sorted[done - 1].0 == at - 1 }
  } by {
    neighbors_stay_together(taken, sorted, done)
  }
}

// Nothing is sorted between two comments that were taken in a row and share a spot.
proof fn neighbors_stay_together(taken: [(Size, Spot)], sorted: [(Size, Spot)], done: Int) {
  require is_sorted_by_spot(sorted, taken), 0 <= done < sorted.size
  require every later in 0..taken.size {
    every earlier in 0..later { taken[earlier].0 != taken[later].0 }
  }

  claim every next in 1..taken.size {
    if taken[next] == sorted[done] and taken[next - 1].1 == taken[next].1 {
      done > 0 and sorted[done - 1] == taken[next - 1]
    }
  }
}
