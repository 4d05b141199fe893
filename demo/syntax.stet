// The demo's language: words, lists such as "tools [saw, drill]", and "#" comments. Like most
// parsers, this one leaves the comments out of its tree, and only notes where they were.
import scan

// A word has no items. The offsets are in bytes.
pub data Item { id: Int, name: Text, items: List<Item>?, start: Int, end: Int }
pub data Parsed { items: List<Item>, comment_ranges: List<(Int, Int)> }

type Parser { input: scan.Scanner, comment_ranges: List<(Int, Int)> = [], last_id: Int = 0 }

const letters = ascii_set_where(c => c is 'a'..='z' | '_')
const separators = ascii_set(" ,\n")

// The ids count from 1.
pub fn parse(text: Str) -> Parsed {
  var parser = Parser { input: scan.new(text) }
  items = parser.items()
  parser.input.expect_end()
  Parsed { items, comment_ranges: parser.comment_ranges }
}

fn Parser.items(edit self) -> List<Item> {
  max_depth 100

  var items = List<Item>()
  loop {
    @input.skip_while(separators)
    start = @input.offset()
    if @input.eat("#") {
      _ = @input.eat_until('\n')
      @comment_ranges.push((start, @input.offset()))
      continue
    }

    name = @input.eat_while(letters)
    if name.is_empty() { return items }
    var inner: List<Item>? = none
    if @input.eat(" [") {
      inner = @items()
      @input.expect_token("]")
    }

    @last_id += 1
    items.push(Item { id: @last_id, name, items: inner, start, end: @input.offset() })
  }
}
