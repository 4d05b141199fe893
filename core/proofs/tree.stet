// Why a node's descendants get just the places that come straight after its own.

part of tree

// How many nodes are in the parent's children from `first` on, and below them.
spec fn size_from(links: [Link], parent: Int, first: Int) -> Int {
  claim result >= 0
  decreases links.size - first

  if first < 0 or first >= links.size { return 0 }
  own = if links[first].parent == parent { 1 + size_from(links, first, first + 1) } else { 0 }
  own + size_from(links, parent, first + 1)
}

// Each of the first `count` nodes has a run of places, with room at its end for the children that
// are still to come. Its run is in the used part of its ancestors', and apart from any other.
spec fn are_placed(
  links: [Link],
  count: Int,
  places: [Size],
  next_free: [Size],
  sizes: [Size],
) -> Bool {
  count <= links.size
    and places.size == links.size
    and next_free.size == links.size
    and sizes.size == links.size
    and (every node in 0..count {
      places[node] < next_free[node]
        and next_free[node] + size_from(links, node, count) == places[node] + sizes[node]
    })
    and every node in 0..count {
      every other in 0..node {
        end = places[node] + sizes[node]
        if is_within(links, node, other) {
          places[other] < places[node] and end <= next_free[other]
        } else {
          end <= places[other] or places[other] + sizes[other] <= places[node]
        }
      }
    }
}
