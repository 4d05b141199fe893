// What ties a caller's ranges to the spans that an Outline checks.

part of layout

spec fn are_extents<Id: Key + Copy + Owned>(
  extents: [Extent],
  ranges: [NodeRange<Id>],
  tree: Tree<Id>,
) -> Bool {
  extents.size == tree.ids.size and every node in 1..extents.size {
    every range in ranges {
      if range.id == tree.ids[node] {
        extents[node].start == range.start and extents[node].end == range.end
      }
    }
  }
}

proof fn ranges_by_numbers<Id: Key + Copy + Owned>(
  ranges: [NodeRange<Id>],
  tree: Tree<Id>,
  code: Str,
  extents: [Extent],
  spans: [Span],
  parents: [Size],
) {
  require are_ranges_of(ranges, tree, code), are_extents(extents, ranges, tree)
  require spans == extents[1..].map(span_of), parents == tree.links.map(link => link.parent)
  claim if are_tree_ranges(ranges, tree) { is_nested(parents, spans) }
  claim if are_tree_ranges(ranges, tree) { are_apart(parents, spans) }
  claim if is_nested(parents, spans) and are_apart(parents, spans) { are_tree_ranges(ranges, tree) }
}
