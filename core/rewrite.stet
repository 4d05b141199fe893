// Finds a comment's home in a tree that's been rewritten.

import ./homes { Home, Side }
import ./tree { Link, file }

// Both lists have an item for each old node. Its image is the new node that it became, if it wasn't
// deleted, and its heir is the nearest node that has an image, among itself and its ancestors.
pub type Rewrite { new_links: List<Link>, images: List<Size?>, heirs: List<Size> }

pub fn Rewrite.new(
  old_links: [Link],
  take new_links: List<Link>,
  take images: List<Size?>,
) -> Rewrite {
  require images.size == old_links.size, images.size > 0

  if images[file] is none { images[file] = file }
  var heirs = List<Size>()
  for node, link in old_links {
    heirs.push(if images[node] is none { heirs[link.parent] } else { node })
  }

  Rewrite { new_links, images, heirs }
}

pub fn Rewrite.new_home(self, old_home: Home) -> Home {
  if @images[old_home.node] is some(image) { return @settle(image, old_home.side) }

  Home { ..@settle(@image(@heirs[old_home.node]), :inside), is_orphan: true }
}

fn Rewrite.image(self, node: Size) -> Size { @images[node] else panic("this node wasn't deleted") }

// Keeps the side if the new node has it. A container may have been filled, emptied or replaced by
// something else.
fn Rewrite.settle(self, node: Size, side: Side) -> Home {
  if side is :leading | :trailing { return Home { node, side } }

  link = @new_links[node]
  if not link.is_container { return Home { node, side: :trailing } }
  Home { node, side: if link.has_children { :opening } else { :inside } }
}
