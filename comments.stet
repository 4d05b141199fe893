// Attaches loose comments to the nodes of any syntax tree, and finds them new homes after the tree
// is rewritten.

pub module

import ./core/source
import ./core/span

pub type Position = span.Position
pub type Span = span.Span
pub type Comment = span.Comment
pub type Source = source.Source
pub type BadRange = source.BadRange
