// Putting comments back into printed code. marked.tests explains the « and ».
import comments { NodeRange }
import ./marked { put_back, unmark }

const call = "«f*|f(«a»,  # one\n«b»)»  # two\n"

test "a comment that ended a line goes at the end of its point's line" {
  expect put_back(call, "«f*|f(\n    «a»,\n    «b»,\n)»\n")
    == "f(\n    a,  # one\n    b,\n)  # two\n"
  expect put_back(call, "«f*|f(«a», «b»)»\n") == "f(a, b)  # one  # two\n"
}

test "a keyword's comment stays on the keyword's line" {
  source = "«if|if «x»:  # why\n  # first\n  «a»\nelse:  # other\n  «b»»\n"
  expect put_back(source, "«if|if «x»:\n    «a»\nelse: «b»»\n")
    == "if x:  # why\n    # first\n    a\nelse: b  # other\n"
  expect put_back(source, "«if|if «x»: «a»\nelse:\n\n    «b»»\n")
    == "# first\nif x: a  # why\nelse:  # other\n\n    b\n"
}

test "a comment within a node goes below and deeper, or above if the node ends on that line" {
  source = "«s|x = «l*|[\n    # none yet\n]»»  # noqa\n"
  expect put_back(source, "«s|x = «l*|[^\n]»»\n") == "x = [\n    # none yet\n]  # noqa\n"
  expect put_back(source, "«s|x = «l*|[^]»»\n") == "# none yet\nx = []  # noqa\n"
}

test "the step is used as it's given, even if it's empty" {
  (source, code) = ("«l*|[\n  # none\n]»\n", "\t«l*|[^\n\t]»\n")
  expect put_back(source, code, step: "\t") == "\t[\n\t\t# none\n\t]\n"
  expect put_back(source, code, step: "") == "\t[\n\t# none\n\t]\n"
}

test "a copied node's comments are printed at the copy that's listed first" {
  expect put_back("# about a\n«a»  # why\n", "«b»\n«c»\n", [("a", "c"), ("a", "b")])
    == "b\n# about a\nc  # why\n"
}

test "merged nodes' comments are printed in their original order" {
  expect put_back("# one\n«a»  # two\n# three\n«b»  # four\n", "«c»\n", [("a", "c"), ("b", "c")])
    == "# one\nc  # two\n# three\n# four\n"
}

test "the file's header and footer go around the node that the file maps to" {
  source = "# header\n\n«a»  # why\n\n# end\n"
  expect put_back(source, "«z»\n«k*|\{\n    «a»\n}»\n", [("file", "k")])
    == "z\n# header\n\n\{\n    a  # why\n}\n\n# end\n"
}

test "a comment that had code after it goes at its point" {
  source = "«f*|f(/* x */ «a», «b» /* y */, «g*|g(/* none */)»)»\n"
  expect put_back(source, "«f*|f(«a», «b», «g*|g(^)»)»\n") == unmark(source).text
  expect put_back(source, "«f*|f(«a», «b», «g*|g()»)»\n")
    == "f(/* x */ a, b /* y */, g() /* none */)\n"
  expect put_back("«e|«a» / /* x */ «b»»\n", "«e|«a»/«b»»\n") == "a/ /* x */ b\n"
}

test "it gets no space beside white space or a line's edge, or on the inner side of punctuation" {
  before = each("", "\n", "\t", "\u{3000}", "(", "[", "\{")
  after = each("", "\n", "\r\n", " ", "\u{3000}", ")", "]", "}", ",", ";")
  expected = match "{before}{after}"[..] {
    "" | "\n" => "/* x */\n"  // With no code, the comment gets a line of its own.
    else => "{before}/* x */{after}"
  }

  expect put_back("«e*|(/* x */)»", "«e*|{before}^{after}»") == expected
}

test "two comments at one point have one space between them" {
  expect put_back("«e*|(/* x *//* y */)»", "«e*|(^)»") == "(/* x */ /* y */)"
  expect put_back("«e*|(/* x *//* y */)»", "«e*|)^(»") == ") /* x */ /* y */ ("
}

test "a line break in a long string doesn't end a line" {
  source = "«f*|f(«a»,  # why\n«s|\"\"\"p\nq\"\"\"»,\n# last\n«b»)»\n"
  expect put_back(source, "«f*|f(«a», «s|\"\"\"p\nq\"\"\"», «b»)»\n")
    == "# last\nf(a, \"\"\"p\nq\"\"\", b)  # why\n"
}

test "a comment isn't put into a node that it would change" {
  var code = unmark("«s|»«t|'t'»")
  code.ranges[0] = NodeRange<Text> { id: "s", start: 2, end: 2 }
  expect unmark("«s» /* x */ ; «t»").homes_in(code).put_back(code.text, code.ranges, "")
    == "'t' /* x */"
}

test "a comment on its own line is indented like the line where its owner starts" {
  source = "# x\n«f*|f(«a»)»\n# y\n"
  expect put_back(source, "\t «f*|f(«a»\n)»\n") == "\t # x\n\t f(a\n)\n\t # y\n"
  expect put_back("«f*|f(\n«a»  # x\n)»", "  «f*|f(\n      «b»,\n  )»")
    == "  f(\n      # x\n      b,\n  )"
}

test "the file's own comments aren't indented, above its first line or below" {
  expect put_back("# x\n«a»\n", "  «b»\n  «c»\n") == "# x\n  b\n  c\n"
  expect put_back("# x\n«a»\n", "  «b»") == "# x\n  b"
  expect put_back("# x\n«a»\n", "  ;«b»\n  «c»\n") == "  ;b\n# x\n  c\n"
  expect put_back("# x\n«a»\n", "  ;«b»") == "  ;b\n# x"
}

test "comments in one spot come in printing order" {
  source = "«a»  # 1\n«b»  # 2\n# 3\n«c»\n# 4\n"
  expect put_back(source, "«c»; «b»; «a»\n") == "# 3\nc; b; a  # 2  # 1\n# 4\n"
  expect put_back("# 1\n«a»\n# 2\n«b»\n", "«b|f(«a»)»\n") == "# 2\n# 1\nf(a)\n"
}

test "a comment that would pass an earlier one of its owner goes to the end of that one's line" {
  expect put_back("«k*|\{ // why\n«a»\n}» /* x */ ;\n", "«k*|\{ «a» }»;\n")
    == "\{ a };  // why  /* x */\n"
  expect put_back("«k*|\{ /* x */ ;\n# y\n«a» }»\n", "«k*|\{ «a» }»\n") == "\{ /* x */ a }  # y\n"
}

test "it goes on the next line if the earlier one has its own" {
  expect put_back("«k*|\{ «a»\n# x\n/* y */ ; }»\n", "«k*|\{\n  «a»; }»\n")
    == "\{\n  a; }\n  # x\n  /* y */\n"
  expect put_back("«k*|[\n# x\n/* y */ ]»\n", "«k*|[^\n]»\n") == "[\n    # x\n    /* y */\n]\n"
}

test "an owner's comments keep their order if the printer reorders its children" {
  source = unmark("«f*|f(«a»\n, # x\n«b»\n, # y\n«c»)»\n")
  code = unmark("«f*|f(«a»,\n«c»,\n«b»)»\n")
  expect source.homes_in(source).put_back(code.text, code.ranges, "    ")
    == "f(a,\nc,  # x  # y\nb)\n"
}

test "a comment that spans lines goes below if another ends the line before it" {
  source = "«f*|f(«a», // one\n«b»)» /* two\nthree */\n"
  expect put_back(source, "«f*|f(«a», «b»)»\n") == "f(a, b)  // one\n/* two\nthree */\n"
  expect put_back(source, "«f*|f(«a»,\n«b»)»\n") == "f(a,  // one\nb)  /* two\nthree */\n"
  expect put_back("«a» /* x\ny */\n«b» // z\n", "«a»; «b»\n") == "a; b  /* x\ny */  // z\n"
}

test "one that goes below for that reason is deeper within a node, and later ones follow it" {
  source = "«k*|\{ // w\n; /* x\ny */\n; // z\n«a»\n}»\n"
  expect put_back(source, "«k*|\{\n    «a»\n}»\n")
    == "\{  // w\n    /* x\ny */\n    // z\n    a\n}\n"
}

test "a comment on its own line keeps a blank line above or below it, and several become one" {
  source = "# header\n\n«a»  # gone\n\n\n# about b\n«b»\n\n# end\n"
  expected = "# header\n\n# gone\n\n# about b\nb\n\n# end\n"
  expect put_back(source, "«b»\n") == expected
  expect put_back(source, "«b»\r\n") == expected.replace("\n", "\r\n")
}

test "a blank line isn't added beside another, or at the text's start or end" {
  source = "«a»\n\n# x\n\n«b»\n"
  expect put_back(source, "«a»\n«b»\n") == "a\n\n# x\n\nb\n"
  expect put_back(source, "«a»\n \n«b»\n") == "a\n \n# x\n\nb\n"
  expect put_back(source, "«b»\n«a»\n") == "# x\n\nb\na\n"
  expect put_back(source, "«a»\n") == "a\n\n# x\n"
  expect put_back(source, "") == "# x\n"
  expect put_back("«a»\n# x\n\n«b»\n", "«a»\n\n«b»\n") == "a\n# x\n\nb\n"
}

test "a comment that shares its line with code keeps no blank line" {
  expect put_back("«a»\n\n/* x */ «b»  # y\n\n«c»\n", "«a»\n«b»\n«c»\n") == "a\n/* x */ b  # y\nc\n"
}

test "a line with only a keyword counts as blank, and one with a bracket or in a string doesn't" {
  expect put_back("«i|«a»\nelse:\n# x\n«b»»\n", "«i|«a» else\n«b»»\n") == "a else\n\n# x\nb\n"
  expect put_back("«l*|[\n# x\n]»\n", "«l*|[^\n]»\n") == "[\n    # x\n]\n"
  expect put_back("«l*|[\n\n# x\n\n]»\n", "«l*|[^\n]»\n") == "[\n\n    # x\n\n]\n"
  expect put_back("«a»\n«s|'\np\n'»  # x\n«b»\n", "«a»\n«b»\n") == "a\n# x\nb\n"
}

test "an orphan keeps the blank line above the line that it ended" {
  expect put_back("«a»\n\n«b»  # x\n«c»\n", "«a»\n«c»\n") == "a\n\n# x\nc\n"
}

test "no blank line comes between two comments that shared a line" {
  expect put_back("«a»\n\n/* x */ /* y */\n\n«b»\n", "«a»\n«b»\n") == "a\n\n/* x */\n/* y */\n\nb\n"
}

test "the file's header isn't indented" {
  expect put_back("# x\n\n«a»\n", "  «a»\n") == "# x\n\n  a\n"
}

test "new lines end as the first does, and the result ends with a break just if the code does" {
  source = "# x\n«a»  # y\n# z\n"
  expect put_back(source, "«a»\r\n") == "# x\r\na  # y\r\n# z\r\n"
  expect put_back(source, "«a»") == "# x\na  # y\n# z"
  expect put_back(source, " ") == "# x\n# y\n# z\n "
  expect put_back(source, "«a|a\n»") == "# x\na\n  # y\n# z\n"
}

test "a point may be after the code's last line break" {
  expect put_back("«s*|(«a»)»  # x\n", "«s*|«a»\n»") == "a  # x\n"
  expect put_back("«s*|(«a»)» /* x */;\n", "«s*|«a»\n»") == "a\n/* x */\n"
}

test "ranges that make no sense are refused" {
  code = unmark("«f*|f(«a», «b»)»\n")
  homes = unmark(call).homes_in(code)
  [f, a, b] = code.ranges else panic("there are three nodes")
  expect homes.put_back(code.text, [f, a], "    ") fails :missing_range(2)
  expect homes.put_back(code.text, [f, a, b, b], "    ") fails :repeated_range(3)
  expect homes.put_back(
    code.text,
    [f, a, b, NodeRange { ..b, id: "c" }],
    "    ",
  ) fails :unknown_range(3)
  expect homes.put_back(
    code.text,
    [f, a, NodeRange { ..b, start: 2 }],
    "    ",
  ) fails :nodes_overlap(1, 2)
  expect homes.put_back(
    code.text,
    [NodeRange { ..f, end: 9 }, a, b],
    "    ",
  ) fails :range_outside_code(0)
}

test "with no comments, the code comes back unchanged" {
  code = each("", "\n\n", "«f*|f(«a», «b»)»\n", " «f*|f(\r\n«a|'\n'» ,\n\n«b|»)»  ")
  expect put_back("«f*|f(«a»,\n«b»)»\n", code) == unmark(code).text
}

test "an orphan that had code after it goes above, rather than take the next comments off a node" {
  expect put_back("«f|f(/* x */ «1»);»\n// one\n// two\n«g|g();»\n", "«g|g();»\n")
    == "/* x */\n// one\n// two\ng();\n"
  expect put_back("«f|f(/* x */ «1»);»  // y\n/** doc */\n«g|g();»\n", "«g|g();»\n")
    == "/* x */\n// y\n/** doc */\ng();\n"
  expect put_back(
    "«l*|[\n    /* x */ «1»,\n    // about two\n    «2»,\n]»\n",
    "«l*|[\n    «2»,\n]»\n",
  ) == "[\n    /* x */\n    // about two\n    2,\n]\n"
}

test "so do several, with their blank lines, and one that's within a node" {
  expect put_back("«a»\n\n«f|f(/* x */ «1», /* y */ «2»)»\n\n// one\n«g»\n", "«a»\n«g»\n")
    == "a\n\n/* x */\n/* y */\n\n// one\ng\n"
  expect put_back("«l*|[/* x */ «1»,\n// one\n«2»]»\n", "  «l*|[^]»\n")
    == "  /* x */\n  // one\n  []\n"
}

test "so does one whose later comment only goes above to keep their order" {
  expect put_back("«s*|(\n# one\n/* x */ «1»)»  # two\n", "«s*|()\n»")
    == "()\n# one\n/* x */\n# two\n"
}

test "it stays at its point if no later comment of its owner would go above that line" {
  expect put_back("«l*|[/* x */ «1», «2»]»\n", "«l*|[«2»]»\n") == "[/* x */ 2]\n"
  expect put_back("«a|a;» /* b */ «b|b;»  // c\n", "«a|a;»\n") == "a; /* b */  // c\n"
  expect put_back("// one\n«f|f(/* x */ «1»)»\n«g»\n", "«g»\n") == "// one\n/* x */ g\n"
  expect put_back("«l*|[/* x */ «1»,\n// one\n«2»]»\n", "«l*|[^\n]»\n")
    == "[/* x */\n    // one\n]\n"
}

test "it also stays if a comment that's no orphan would keep the later one from going above" {
  expect put_back("«f|f(/* x */ «1»)»\n/* y */ ;\n// one\n«g»\n", "«g»\n")
    == "/* x */ /* y */ g  // one\n"
  expect put_back("«l*|[ // why\n/* x */ «1»,\n// one\n«2»]»\n", "«l*|[^]»\n")
    == "[]  // why  /* x */  // one\n"
}

const script = "#!/bin/x\n# license\n"
const function = "«def|def main():\n    «pass»»\n"

test "the comments of a file that had no code stay above the code that's added" {
  expect put_back(script, function) == "#!/bin/x\n# license\ndef main():\n    pass\n"
}

test "so do the orphans when every statement is replaced" {
  expect put_back("# Copyright\n«os|import os»  # why\n", function)
    == "# Copyright\n# why\ndef main():\n    pass\n"
  expect put_back("/* x */ «a»\n# y\n«b»\n", function) == "/* x */\n# y\ndef main():\n    pass\n"
}

test "they go above any white space that starts the code" {
  expect put_back(script, "\n\u{3000}\n  «a»\n") == "{script}\n\u{3000}\n  a\n"
  expect put_back(script, " \n\n") == "{script} \n\n"
  expect put_back("/* x */ «a»\n# y\n«b»\n", " \n\n") == "/* x */\n# y\n \n\n"
}

test "the order still wins, if an earlier one stays with the first line's code" {
  expect put_back("<?php  // why\n// license\n", "«a»\n") == "a  // why  // license\n"
}

test "they go below if code comes before their point" {
  expect put_back("<?php\n// license\n", "<?php\n«a|a();»\n") == "<?php\n// license\na();\n"
}

test "a file with only comments comes back as it was" {
  expect put_back(script, each("", "\n")) == script
  expect put_back(script, each("\r\n", "«a|\r\n»")) == "#!/bin/x\r\n# license\r\n"
  expect put_back("# one\n\n\n# two\n", each("", "\n")) == "# one\n\n# two\n"
}

test "if no code is left, each comment gets a line of its own" {
  code = each("", "\n")
  expect put_back("# Copyright\n«os|import os»  # why\n", code) == "# Copyright\n# why\n"
  expect put_back("/* x */ «a»\n\n«b» /* y */ ;\n", code) == "/* x */\n\n/* y */\n"
  expect put_back("«a»  # one\n   # more\n# two\n«b»\n", "«a|»«b|{code}»")
    == "# one\n# more\n# two\n"
}

const mark = "\u{feff}"

test "a byte-order mark stays at the start, even if a node's range takes it in" {
  code = each("{mark}«a»\n", "«a|{mark}a»\n", "«m*|{mark}«a»»\n")
  expect put_back("{mark}# header\n\n«a»\n", code) == "{mark}# header\n\na\n"
  expect put_back("{mark}# about a\n«a»\n", code) == "{mark}# about a\na\n"
  expect put_back("{mark}/* x */ «a»\n", code) == "{mark}/* x */ a\n"
  expect put_back("«a»  # one\n   # more\n", code) == "{mark}a  # one\n   # more\n"
}

test "the mark doesn't count as code, or hide the first line's indentation" {
  expect put_back("{mark}# only\n", each(mark, "{mark}\n", "«a|{mark}»")) == "{mark}# only\n"
  expect put_back(script, mark + function) == "{mark}{script}def main():\n    pass\n"
  expect put_back("# x\n«a»\n", "{mark}  «a»\n") == "{mark}  # x\n  a\n"
  expect put_back("# x\n«a»\n", "{mark}{mark}«a»\n") == "{mark}{mark}# x\na\n"
}

test "if only the mark and a line break are left, the comments' lines end with that break" {
  expect put_back("# Copyright\n\n«os|import os»  # why\n", "{mark}\r\n")
    == "{mark}# Copyright\r\n\r\n# why\r\n"
}

test "ranges are checked against the code with its mark" {
  code = unmark("«f*|{mark}«a»»")
  homes = unmark("«f*|(«a»)»").homes_in(code)
  [f, a] = code.ranges else panic("there are two nodes")
  expect homes.put_back(code.text, [NodeRange { ..f, start: 1 }, a], "") fails :range_outside_code(
    0
  )
  expect homes.put_back(
    code.text,
    [NodeRange { ..f, start: 3 }, NodeRange { ..a, start: 0 }],
    "",
  ) fails :outside_parent(1)
}

test "a lone CR in a string comes back as it was" {
  source = "/* x */ «s|\"p\rq\"»\n"
  expect put_back(source, "«s|\"p\rq\"»\n") == unmark(source).text
}
