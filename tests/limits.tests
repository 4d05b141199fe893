// README.md's limits, each with its way round. marked.tests explains the « and ».
import ./marked { put_back, unmark }

test "a #! line moves with the first statement, unless it's set apart or left to the printer" {
  expect put_back("#!/bin/x\n«b»\n«a»\n", "«a»\n«b»\n") == "a\n#!/bin/x\nb\n"
  expect put_back("#!/bin/x\n\n«b»\n«a»\n", "«a»\n«b»\n") == "#!/bin/x\n\na\nb\n"

  var source = unmark("#!/bin/x\n# about b\n«b»\n«a»\n")
  _ = source.comments.remove(0)
  code = unmark("«a»\n«b»\n")
  expect "#!/bin/x\n" + source.homes_in(code).put_back(code.text, code.ranges, "    ")
    == "#!/bin/x\na\n# about b\nb\n"
}

test "a deleted node's directive passes to the next one, and is marked as an orphan" {
  source = "//go:nosplit\n«a»\n\n«b»\n"
  expect put_back(source, "«b»\n") == "//go:nosplit\nb\n"
  expect unmark(source).homes_in(unmark("«b»\n")).all[0].is_orphan
}

test "a comment on a heredoc's first line becomes data, unless its opener is a node apart" {
  expect put_back("«k|key: «s||  # why\n  text»»\n", "«k|key: «s||\n  text»»\n")
    == "key: |\n  text  # why\n"
  expect put_back(
    "«k|key: «o||»  # why\n  «s|text\n  more»»\n",
    "«k|key: «o||»\n  «s|text\n  more»»\n",
  ) == "key: |  # why\n  text\n  more\n"
}

test "a line break in a comment can end a statement, unless the brackets are kept" {
  source = "«r|return (\n/* one\ntwo */ «x»\n)»\n"
  expect put_back(source, "«r|return «x»»\n") == "return /* one\ntwo */ x\n"
  expect put_back(source, "«r|return («x»)»\n") == "return (/* one\ntwo */ x)\n"
}

test "a comment can come after a backslash, unless that's in a node with no children" {
  expect put_back("«s|x = («a» +  # why\n«b»)»\n", "«s|x = «a» + \\\n«b»»\n")
    == "x = a + \\  # why\nb\n"
  expect put_back("«s|x = (a +  # why\nb)»\n", "«s|x = a + \\\nb»\n") == "x = a + \\\nb  # why\n"
}

test "a comment can leave its line beside code that isn't a node" {
  expect put_back("«f*|f(  # noqa\n  *,\n  «a»,\n)»\n", "«f*|f(\n  *,\n  «a»,\n)»\n")
    == "f(\n  *,  # noqa\n  a,\n)\n"
  expect put_back("«f*|f(  # noqa\n  «s|*»,\n  «a»,\n)»\n", "«f*|f(\n  «s|*»,\n  «a»,\n)»\n")
    == "f(  # noqa\n  *,\n  a,\n)\n"
  expect put_back("«s*|\{\n«a»\ndefault:  // none\n}»\n", "«s*|\{\n«a»\ndefault:\n}»\n")
    == "\{\na  // none\ndefault:\n}\n"
  expect put_back("«s*|\{\n«a»\n«default»:  // none\n}»\n", "«s*|\{\n«a»\n«default»:\n}»\n")
    == "\{\na\ndefault:  // none\n}\n"
}

test "the comments in a node with no children go to its last line" {
  expect put_back("«s|'p'  # one\n'q'»  # two\n", "«s|'p'\n'q'»\n") == "'p'\n'q'  # one  # two\n"
  expect put_back("«s|«p|'p'»  # one\n«q|'q'»»  # two\n", "«s|«p|'p'»\n«q|'q'»»\n")
    == "'p'  # one\n'q'  # two\n"
}

test "a comment leaves empty brackets that aren't a node" {
  expect put_back("«c*|«f»(/* none */)»\n", "«c*|«f»()»\n") == "f /* none */ ()\n"
  expect put_back("«c|«f»«l*|(/* none */)»»\n", "«c|«f»«l*|(^)»»\n") == "f(/* none */)\n"
}

test "the comments of an empty body run into one line, unless it's printed open with an inside" {
  source = "«k*|\{  // TODO\n    // x();\n}»\n"
  expect put_back(source, "«k*|\{^}»\n") == "\{}  // TODO  // x();\n"
  expect put_back(source, "«k*|\{\n}»\n") == "\{\n}  // TODO  // x();\n"
  expect put_back(source, "«k*|\{^\n}»\n") == unmark(source).text
}

test "a comment at the end of a body without brackets leaves it, unless the span takes it in" {
  code = "«f|def f():«k*|\n    «a»»»\n«g»\n"
  expect put_back("«f|def f():«k*|\n    «a»»»\n    # b()\n«g»\n", code)
    == "def f():\n    a\n# b()\ng\n"
  expect put_back("«f|def f():«k*|\n    «a»\n    /* b() */»»\n«g»\n", code)
    == "def f():\n    a\n    /* b() */\ng\n"
}

test "a comment that the body's span takes in moves with that body" {
  source = "«f|def f():«k*|\n    «a»\n    # b()»»\n«g»\n"
  expect put_back(source, "«g»\n«f|def f():«k*|\n    «a»»»\n") == "g\ndef f():\n    a\n    # b()\n"
}

test "a container without brackets gives its line's comment to its last child" {
  code = "«t|tmp = «b»»\n«s|x = «l*|«a», «tmp»»»\n"
  expect put_back("«s|x = «l*|«a», «b»»»  # noqa\n", code) == "tmp = b  # noqa\nx = a, tmp\n"
  expect put_back("«s|x = «l|«a», «b»»»  # noqa\n", code) == "tmp = b\nx = a, tmp  # noqa\n"
}

test "a deletion takes a comment off its line if no node that's left starts or ends there" {
  expect put_back(
    "«c|@«dec»\nclass A(«object»):  # noqa\n    «pass»»\n",
    "«c|@«dec»\nclass A:\n    «pass»»\n",
  ) == "@dec\nclass A:\n    # noqa\n    pass\n"
  expect put_back(
    "«c|@«dec»\nclass «n|A»(«object»):  # noqa\n    «pass»»\n",
    "«c|@«dec»\nclass «n|A»:\n    «pass»»\n",
  ) == "@dec\nclass A:  # noqa\n    pass\n"
}

test "a line with only else: counts as blank, unless the body starts there" {
  expect put_back("«i|«a»\nelse:\n    # x\n    «b»»\n", "«i|«a»\nelse:\n    «b»»\n")
    == "a\nelse:\n\n    # x\n    b\n"
  expect put_back("«i|«a»\n«e*|else:\n    # x\n    «b»»»\n", "«i|«a»\n«e*|else:\n    «b»»»\n")
    == "a\nelse:\n    # x\n    b\n"
}

test "an earlier comment pushes a later one off its line, unless their node is a container" {
  rest = "return (  # first\n    # why\n    «x»\n)»  # noqa\n"
  expect put_back("«r|{rest}", "«r|return»\n") == "return  # first\n# why\n# noqa\n"
  expect put_back("«r*|{rest}", "«r*|return»\n") == "return  # first  # why  # noqa\n"
}
