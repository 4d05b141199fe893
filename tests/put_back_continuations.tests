// Putting a comment back with its continuations. marked.tests explains the « and ».
import ./marked { put_back, unmark }

const three_lines = "«a»  # one\n   # more\n   # still\n«b»\n"

test "a continuation is lined up beneath the comment that it continues" {
  expect put_back(three_lines, "«b»\n«a»\n") == "b\na  # one\n   # more\n   # still\n"
  expect put_back(three_lines, "«b»\r\n«a»") == "b\r\na  # one\r\n   # more\r\n   # still"
  expect put_back("«f*|f(«a»,  # one\n      # more\n  «b»)»\n", "«f*|f(«a», «b»)»\n")
    == "f(a, b)  # one\n         # more\n"
}

test "it has a tab for each tab, and a space for any other character" {
  expect put_back(three_lines, "\t«a|é = 1»\n")
    == "\té = 1  # one\n\t       # more\n\t       # still\n"
  expect put_back(three_lines, "«a|語\t🙂»\n") == "語\t🙂  # one\n \t   # more\n \t   # still\n"
}

test "an orphan's continuations are lined up beneath it too" {
  expect put_back(three_lines, "«b»\n") == "# one\n# more\n# still\nb\n"
  expect put_back(three_lines, "\t\u{3000}«b»\n")
    == "\t\u{3000}# one\n\t # more\n\t # still\n\t\u{3000}b\n"
}

test "a keyword's comment keeps its continuation, above the next child's own comment" {
  source = "«if|if «x»:\n    «a»\nelse:  # why\n       # more\n    # about b\n    «b»»\n"
  expect put_back(source, "«if|if «x»:\n    «a»\nelse:\n    «b»»\n") == unmark(source).text
}

test "it stays beneath a comment whose own node is deleted from the line" {
  source = "«c|class A(«object»):  # noqa\n                  # for now\n    «pass»»\n"
  expect put_back(source, "«c|class A:\n    «pass»»\n")
    == "class A:  # noqa\n          # for now\n    pass\n"
}

test "a blank line below it is kept" {
  source = "«a»  # one\n   # more\n\n«b»\n"
  expect put_back(source, each("«a»\n«b»\n", "«a»\n\n«b»\n")) == unmark(source).text
  expect put_back(source, "«a»\n") == "a  # one\n   # more\n"
  expect put_back(source, "«b»\n") == "# one\n# more\n\nb\n"
}

test "the printed line takes in other comments, and starts at any line break" {
  expect put_back("/* x */ «a»  # one\n           # more\n", "f(«a»)\n")
    == "f(/* x */ a)  # one\n              # more\n"
  expect put_back("«a»  # one\n   # more\n", "«a|'long\ns'»\n") == "'long\ns'  # one\n    # more\n"
  expect put_back("«a» /* long\nx */\n«b» # one\n  # more\n", "«a»; «b»\n")
    == "a; b  /* long\nx */  # one\n      # more\n"
}

test "it joins its first comment's line, rather than push a later comment off that line" {
  source = "«f*|f(«a»,  # one\n      # more\n  «b»)»  # noqa\n      # for now\n"
  expect put_back(source, "«f*|f(«a», «b»)»\n")
    == "f(a, b)  # one  # more  # noqa\n                        # for now\n"
}

test "it comes before any other comment that goes below that line" {
  expect put_back("# about b\n«b»\n«a»  # one\n   # more\n", "«a»\n«b»\n")
    == "a  # one\n   # more\n# about b\nb\n"
  expect put_back("«b»\n# below\n\n«a»  # one\n   # more\n", "«b»; «a»\n")
    == "b; a  # one\n      # more\n# below\n"
  expect put_back("«a»  # one\n   # more\n«b» /* two\nlines */\n", "«a»; «b»\n")
    == "a; b  # one\n      # more\n/* two\nlines */\n"
}

test "a comment that's no continuation is put back above the next node" {
  expect put_back("«a»  # one\n  # off\n«b»\n", "«a»\n«b»\n") == "a  # one\n# off\nb\n"
  expect put_back("«a»  # one\n\n   # below\n«b»\n", "«a»\n«b»\n") == "a  # one\n\n# below\nb\n"
  expect put_back("«k*|\{   // why\n    // b too\n    «b»\n}»\n", "«k*|\{\n    «b»\n}»\n")
    == "\{  // why\n    // b too\n    b\n}\n"
}
