// The shape of a caller's tree. Inside the package a node goes by its number, which is 0 for the
// file, and one more than its index in the caller's list for any other.

import ./problem { Problem }

pub const file = 0

// The file is its own parent.
pub data Link { parent: Size, is_container: Bool, has_children: Bool = false }

// Whether the node is all one piece of code, like a name or a string, with no room for a comment.
pub fn Link.is_token(self) -> Bool { not @is_container and not @has_children }

// A parent always has a lower number than its children, so the links can't form a cycle.
pub type Tree<Id: Key + Copy + Owned> {
  pub readonly ids: List<Id>,
  pub readonly links: List<Link>,
  numbers: Map<Id, Size>,
}
  claim @ids.size == @links.size and @ids.size > 0
  claim parents_come_first(@links) and parents_have_children(@links)
  claim every node, id in @ids { @numbers.get(id) == node }
  claim every id, node in @numbers { node < @ids.size and @ids[node] == id }

pub spec fn parents_come_first(links: [Link]) -> Bool {
  links.size > 0
    and links[file].parent == file
    and every node in 1..links.size { links[node].parent < node }
}

pub spec fn parents_have_children(links: [Link]) -> Bool {
  every node in 1..links.size {
    links[node].parent < links.size and links[links[node].parent].has_children
  }
}

pub fn Tree.new(file_id: Id) -> Tree<Id> {
  Tree {
    ids: [file_id],
    links: [Link { parent: file, is_container: true }],
    numbers: Map.of_pairs([(file_id, file)]),
  }
}

// Adds a node as the last child of its parent.
pub fn Tree.add(edit self, id: Id, parent_id: Id, is_container: Bool) fails Problem {
  node = @ids.size
  if @numbers.has(id) { fail :repeated_id(list_index(node)) }
  parent = @number(parent_id) else fail :unknown_parent(list_index(node))

  @ids.push(id)
  @numbers[id] = node
  @links.push(Link { parent, is_container })
  @links[parent].has_children = true
}

pub fn Tree.number(self, id: Id) -> Size? {
  claim if result is some(node) { node < @ids.size and @ids[node] == id }
  claim every node, each in @ids {
    if each == id { result == node }
  }

  @numbers.get(id)
}

// Returns where a node was in the caller's list, for use in a Problem.
pub fn list_index(node: Size) -> Int { node - 1 }

// Whether a node is the other one, or below it.
pub spec fn is_within(links: [Link], node: Int, ancestor: Int) -> Bool {
  claim if result { ancestor <= node }
  decreases node

  node == ancestor
    or (file < node < links.size
      and links[node].parent < node
      and is_within(links, links[node].parent, ancestor))
}
