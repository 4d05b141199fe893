// Reads a result of `put_back` for random code, as a lexer would.
import scan

// Returns the text without what a lexer would take for comments.
pub fn without_comments(text: Str) -> Text {
  var input = scan.new(text), code = ""
  while not input.is_at_end() {
    if input.eat("#") {
      if input.eat_until('\n').ends_with("\r") { code.add("\r") }
    } else if input.eat("/") {
      _ = input.eat_until('/')
      expect input.eat("/")
    } else if input.eat("'") {
      code.add("'{input.eat_until('\'')}'")
      expect input.eat("'")
    } else {
      code.push_char(input.next() else panic("a byte is left"))
    }
  }

  code
}

// Returns each place where the text is, other than as the start of a longer name.
pub fn places_of(comment: Str, result: Str) -> List<Int> {
  var places = List<Int>()
  for at in 0..result.size {
    is_cut_short = comment.starts_with("#") and result.get(at + comment.size) is some('0'..='9')
    if result.bytes[at..].starts_with(comment) and not is_cut_short { places.push(at) }
  }

  places
}
