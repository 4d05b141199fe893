// The shape of a caller's tree. Inside the package a node goes by its number, which is 0 for the
// file, and one more than its index in the caller's list for any other.

part proofs/tree

import ./problem { Problem }

pub const file = 0

// The file is its own parent.
pub data Link { parent: Size, is_container: Bool, has_children: Bool = false }

// A parent always has a lower number than its children, so the links can't form a cycle.
pub type Tree<Id: Key + Copy + Owned> {
  pub readonly ids: List<Id>,
  pub readonly links: List<Link>,
  numbers: Map<Id, Size>,
}
  claim @ids.size == @links.size and @ids.size > 0
  claim parents_come_first(@links) and parents_have_children(@links)
  claim every node, id in @ids { @numbers.get(id) == node }
  claim every id, node in @numbers { node < @ids.size and @ids[node] == id }

pub spec fn parents_come_first(links: [Link]) -> Bool {
  links.size > 0
    and links[file].parent == file
    and every node in 1..links.size { links[node].parent < node }
}

pub spec fn parents_have_children(links: [Link]) -> Bool {
  every node in 1..links.size {
    links[node].parent < links.size and links[links[node].parent].has_children
  }
}

pub fn Tree.new(file_id: Id) -> Tree<Id> {
  Tree {
    ids: [file_id],
    links: [Link { parent: file, is_container: true }],
    numbers: Map.of_pairs([(file_id, file)]),
  }
}

// Adds a node as the last child of its parent.
pub fn Tree.add(edit self, id: Id, parent_id: Id, is_container: Bool) fails Problem {
  node = @ids.size
  if @numbers.has(id) { fail :repeated_id(list_index(node)) }
  parent = @number(parent_id) else fail :unknown_parent(list_index(node))

  @ids.push(id)
  @numbers[id] = node
  @links.push(Link { parent, is_container })
  @links[parent].has_children = true
}

pub fn Tree.number(self, id: Id) -> Size? {
  claim if result is some(node) { node < @ids.size and @ids[node] == id }
  claim every node, each in @ids {
    if each == id { result == node }
  }

  @numbers.get(id)
}

// Returns where a node was in the caller's list, for use in a Problem.
pub fn list_index(node: Size) -> Int { node - 1 }

// Whether a node is the other one, or below it.
pub spec fn is_within(links: [Link], node: Int, ancestor: Int) -> Bool {
  claim if result { ancestor <= node }
  decreases node

  node == ancestor
    or (file < node < links.size
      and links[node].parent < node
      and is_within(links, links[node].parent, ancestor))
}

// Says in constant time whether one node is below another. In a walk of the tree from the top, a
// node's descendants are the ones that come straight after it.
pub type Ancestry {
  places: List<Size>,
  sizes: List<Size>,
  pub readonly links: ProofOnly<List<Link>>,
}
  claim @places.size == @links.size and @sizes.size == @links.size
  claim every node in 0..@links.size {
    every ancestor in 0..@links.size {
      (@places[ancestor] <= @places[node] < @places[ancestor] + @sizes[ancestor])
        == is_within(@links, node, ancestor)
    }
  }

pub fn Ancestry.new(links: [Link]) -> Ancestry {
  proved require parents_come_first(links)
  claim never panics
  claim result.links == links

  var sizes = List<Size>.filled(links.size, 1)
  for node in reverse 1..links.size {
    invariant sizes.size == links.size
      and every each, size in sizes { size == 1 + size_from(links, each, max(node, each + 1)) }

    invariant sizes[..node].sum() == links.size

    sizes[links[node].parent] += sizes[node]
  }

  var places = List<Size>.filled(links.size, 0), next_free = List<Size>.filled(links.size, 1)
  for node in 1..links.size {
    invariant are_placed(links, node, places, next_free, sizes)
    invariant every done in 0..node { places[done] + sizes[done] <= links.size }

    parent = links[node].parent
    places[node] = next_free[parent]
    next_free[parent] += sizes[node]
    next_free[node] = places[node] + 1
  }

  Ancestry { places, sizes, links: proof_only(links) }
}

pub fn Ancestry.is_below(self, node: Size, ancestor: Size) -> Bool {
  proved require node < @links.size and ancestor < @links.size
  claim result == (node != ancestor and is_within(@links, node, ancestor))

  @places[ancestor] < @places[node] < @places[ancestor] + @sizes[ancestor]
}
