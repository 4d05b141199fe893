# Reviews

## 2027-01-07, at 65d10db

I called the package from a driver that isn't committed, and tried:

- 7,074 real Python files, put back into their own code without its comments, and into that code
  reformatted. Every result parsed to the tree of the code that I gave.
- 1,771 of them with statements deleted, shuffled and copied, and list items deleted. Every result
  parsed to the new tree, and no comment's text was lost or repeated.
- About 45 cases by hand: continuations that are merged or share a line, block comments, emptied
  files and bodies, CR LF, text that isn't ASCII, and the limits that README.md and NOTES.md name.
- The time of one large rewrite, with only the target of its mapping changed.

Below, `\n` is a line break, and `\uFEFF` is a byte-order mark.

### Bugs

**1. `put_back` prints a comment ahead of a byte-order mark, which breaks the file.**

- Input: the source is `\uFEFF# header\n\na\n`, with the comment at bytes 3..11 and the node `a` at
  13..14. There's no change to the tree. The printer keeps the mark, so the code is `\uFEFFa\n`, with
  `a` at 3..4.
- Right answer: the source again, `\uFEFF# header\n\na\n`. The mark is only a mark at the start of a
  file, and no comment may change the code (NOTES.md, rule 10). `Source` accepts the mark, and
  rightly takes the comment for the file's header.
- What it did: it returned `# header\n\n\uFEFFa\n`, with no warning. Python compiles the source, and
  refuses this with "invalid non-printable character U+FEFF" on line 3. The same happens without the
  blank line, when the comment leads `a`.

**2. `rehome` takes quadratic time when many nodes are merged into the file.**

- Input: n lines of `{a} #c`, each a container with one child. The rewrite removes the braces. So the
  new tree has the n children at the top level, each child maps to itself, and each block maps to
  the file.
- Right answer: a fraction of a second. README.md says that time grows as n log n, and that 300,000
  nodes take about half a second. It is that quick if the blocks map to one new block instead.
- What it did, timing `rehome` alone:

  | n | Merged into the file | Merged into a new block |
  |-|-|-|
  | 50,000 | 1.8 s | 0.03 s |
  | 100,000 | 7.0 s | 0.07 s |
  | 150,000 (300,000 nodes) | 20 s | 0.07 s |
  | 300,000 | 71 s | 0.23 s |

### For the owner to decide

Each of these follows README.md or NOTES.md, and could still hurt a user. I saw each output.

1. **A line's comment can leave its line though the code is printed just as it was,** which SPEC.md
   seems to rule out. It happens beside code that isn't a node:
   - `def f(  # noqa\n    *,\n    a,\n)` gives `def f(\n    *,  # noqa\n    a,\n)`. One of the real
     files had a `# pyright: ignore` moved so.
   - In a `switch`, `a;\ndefault:  // nothing to do\n}` gives `a;  // nothing to do\ndefault:\n}`, so
     the comment now describes the case before.
2. **So can the comments within a node that has no children,** such as adjacent strings in Python.
   Those that end lines all go to its last line. In Python's cp037.py, 256 comments end up on one.
3. **Putting a comment back can change what the code means.**
   - `return (\n/* one\ntwo */ x\n)`, printed as `return x`, gives `return /* one\ntwo */ x`. In
     JavaScript, that returns nothing.
   - `x = (a +  # why\nb)`, printed with a backslash after the `+`, gives `x = a + \  # why`, which
     Python refuses.
4. **A `#!` line with no blank line below it moves with the first statement.** If a rewrite sorts the
   imports, or adds one at the top, it's no longer the first line, and the script won't start.
5. **A comment that joins a line after a `#` or `//` becomes part of that one,** as in
   `f(a, b)  # one  # type: ignore` and `f(a, b)  // one  /* two */`. A tool that looks at how a
   comment starts misses it, and the next run reads one comment where there were two.
6. **`# noqa` can come off its line after a deletion.** Deleting `object` from
   `@dec\nclass A(object):  # noqa` makes it an orphan in the body, since the class starts at its
   decorator. README.md's own example with `return (  # first` also leaves it on a line of its own.
7. **A line with only `else:` counts as blank, so blank lines are added,** if the body isn't a node
   that starts at its keyword. `else:\n    # about b\n    b` comes back with one after the `else:`.
8. **A character that isn't ASCII tears a continuation from its comment,** since `Source` counts
   bytes. Below `éé = 1  # one`, a `# more` that looks lined up leads the next statement.

## 2027-01-07, a second review, at 30381a5

The code hasn't changed since the review above, so its bugs and limits stand. That one used Python,
so this one looked at `/* */` comments, directives and files with no code. I tried:

- 6,262 files of Go's own source, put back into their code without its comments. Every result parsed
  to the same tree, and every function kept its doc comment. In two, a comment moved (limit 6).
- The same files with about 15% of their declarations, statements, fields and list items deleted.
  Every result parsed to the new tree. I also checked that the lines that were left hadn't changed,
  which found bug 1.
- About 30 cases by hand, and ids that are optionals and lists.
- The times of 16 inputs of 200,000 comments: shuffled, reversed, merged, copied, deleted, printed
  with no width, and with ids that differ only in their high bits. No call took over 0.3 s.

### Bugs

Both follow the letter of README.md's "Putting the comments back", so mending them changes a rule
there. I count them since no owner would want these results.

**1. Deleting code that holds a `/* */` comment takes the doc comment off the next declaration.**

- Input: the source is `f(/* x */ 1);\n// one\n// two\ng();\n`. The statement `f(…);` has the child
  `1`, and a rewrite deletes both. The code is `g();\n`.
- Right answer: `/* x */\n// one\n// two\ng();\n`. The rewrite didn't touch `g`, so its comments
  should still be above it, a line each. That keeps their order too, and it's what comes out if
  `/* x */` ended the deleted line.
- What it did: it returned `/* x */ g();  // one  // two\n`, with no warning. All the comments above
  `g` are run together at the end of its first line, and so are all the later orphans. So
  `// eslint-disable-next-line` now applies to another line, `//go:noinline` becomes the tail of
  another comment, and a `/** … */` of several lines lands in the function's body.
- In the Go files, the deletions changed a line that was left in 36 files, and 7 functions lost
  their doc comment. When no code with a `/*` was deleted, none did, and only the two files of
  limit 6 had a line changed.

**2. When code is added to a file that has only comments, they're printed inside that code.**

- Input: the source is `#!/usr/bin/env python\n# Copyright\n`, with no nodes, like a new script or
  an `__init__.py` that holds only its license. A rewrite adds a function, and the mapping is empty.
  The code is `def main():\n    pass\n`.
- Right answer: both comments, and then the code. They're at the file's `opening`, which README.md
  says is "before the first child". They do stay on top if the source also has a blank line and a
  statement that the rewrite deletes.
- What it did: it returned `def main():\n#!/usr/bin/env python\n# Copyright\n    pass\n`, with no
  warning. They always go below the code's first line, so `//go:build linux` comes after
  `package x`. The same happens to the orphans when every statement is deleted and new ones are
  added: `# Copyright\nimport os\n` gives `def main():\n# Copyright\n    pass\n`.

### For the owner to decide

Each of these follows README.md or NOTES.md, and could still hurt a user. I saw each output.

1. **A deleted declaration's directive passes to the next one.** Deleting `a` from
   `//go:nosplit\nfunc a() {}\n\nfunc b() {}\n` gives `//go:nosplit\nfunc b() {}\n`. The blank line
   that parted them is gone, and nothing in the text shows that the comment is an orphan. In the Go
   files, 68 functions gained a `//go:` directive so.
2. **After a lone CR, code is silently commented out,** against NOTES.md's rule 10. Python reads
   `# c\ra\n` as a comment and a statement. `Source` accepts it and sees one line, so the code `a\n`
   gives `# c a\n`. U+2028, which ends a `//` comment in JavaScript, does the same.
3. **A comment on the first line of a heredoc or a YAML block becomes data,** even if that's one node
   with no children, as README.md advises. `key: |  # why\n  text\n` gives
   `key: |\n  text  # why\n`, and `cat <<EOF  # why` puts the comment after the closing `EOF`.
4. **A comment at the end of a Python body leaves the body,** whatever its indentation.
   `def f():\n    a\n    # b()\ng\n` comes back with `# b()` at the margin, and it moves with `g`.
5. **A statement that ends with a container without brackets doesn't get its line's comment.** If
   the tuple in `x = a, b  # noqa` is a container, `b` gets it, though README.md's rule 2 says the
   whole statement. Moving `b` out gives `tmp = b  # noqa\nx = a, tmp`.
6. **A comment leaves empty brackets if their node has another child,** such as the name that's
   called. With no rewrite, `f(/* none */)` gives `f /* none */ ()`.
7. **A body that holds only comments can have them all run into one line.** If
   `{ // TODO\n    // x();\n    // y();\n}` is printed as `{}`, or as `{\n}` with no `inside`, they
   come out as `}  // TODO  // x();  // y();`.
8. **A file with only comments can't be given back as it was.** For `# Copyright\n`, empty code
   loses the last line break, and the code `\n` puts a blank line above the comment.
