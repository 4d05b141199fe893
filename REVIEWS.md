# Reviews

## 2027-01-07, at 65d10db

I called the package from a driver that isn't committed, and tried:

- 7,074 real Python files, put back into their own code without its comments, and into that code
  reformatted. Every result parsed to the tree of the code that I gave.
- 1,771 of them with statements deleted, shuffled and copied, and list items deleted. Every result
  parsed to the new tree, and no comment's text was lost or repeated.
- About 45 cases by hand: continuations that are merged or share a line, block comments, emptied
  files and bodies, CR LF, text that isn't ASCII, and the limits that README.md and NOTES.md name.
- The time of one large rewrite, with only the target of its mapping changed.

Below, `\n` is a line break, and `\uFEFF` is a byte-order mark.

### Bugs

**1. `put_back` prints a comment ahead of a byte-order mark, which breaks the file.**

- Input: the source is `\uFEFF# header\n\na\n`, with the comment at bytes 3..11 and the node `a` at
  13..14. There's no change to the tree. The printer keeps the mark, so the code is `\uFEFFa\n`, with
  `a` at 3..4.
- Right answer: the source again, `\uFEFF# header\n\na\n`. The mark is only a mark at the start of a
  file, and no comment may change the code (NOTES.md, rule 10). `Source` accepts the mark, and
  rightly takes the comment for the file's header.
- What it did: it returned `# header\n\n\uFEFFa\n`, with no warning. Python compiles the source, and
  refuses this with "invalid non-printable character U+FEFF" on line 3. The same happens without the
  blank line, when the comment leads `a`.

**2. `rehome` takes quadratic time when many nodes are merged into the file.**

- Input: n lines of `{a} #c`, each a container with one child. The rewrite removes the braces. So the
  new tree has the n children at the top level, each child maps to itself, and each block maps to
  the file.
- Right answer: a fraction of a second. README.md says that time grows as n log n, and that 300,000
  nodes take about half a second. It is that quick if the blocks map to one new block instead.
- What it did, timing `rehome` alone:

  | n | Merged into the file | Merged into a new block |
  |-|-|-|
  | 50,000 | 1.8 s | 0.03 s |
  | 100,000 | 7.0 s | 0.07 s |
  | 150,000 (300,000 nodes) | 20 s | 0.07 s |
  | 300,000 | 71 s | 0.23 s |

### For the owner to decide

Each of these follows README.md or NOTES.md, and could still hurt a user. I saw each output.

1. **A line's comment can leave its line though the code is printed just as it was,** which SPEC.md
   seems to rule out. It happens beside code that isn't a node:
   - `def f(  # noqa\n    *,\n    a,\n)` gives `def f(\n    *,  # noqa\n    a,\n)`. One of the real
     files had a `# pyright: ignore` moved so.
   - In a `switch`, `a;\ndefault:  // nothing to do\n}` gives `a;  // nothing to do\ndefault:\n}`, so
     the comment now describes the case before.
2. **So can the comments within a node that has no children,** such as adjacent strings in Python.
   Those that end lines all go to its last line. In Python's cp037.py, 256 comments end up on one.
3. **Putting a comment back can change what the code means.**
   - `return (\n/* one\ntwo */ x\n)`, printed as `return x`, gives `return /* one\ntwo */ x`. In
     JavaScript, that returns nothing.
   - `x = (a +  # why\nb)`, printed with a backslash after the `+`, gives `x = a + \  # why`, which
     Python refuses.
4. **A `#!` line with no blank line below it moves with the first statement.** If a rewrite sorts the
   imports, or adds one at the top, it's no longer the first line, and the script won't start.
5. **A comment that joins a line after a `#` or `//` becomes part of that one,** as in
   `f(a, b)  # one  # type: ignore` and `f(a, b)  // one  /* two */`. A tool that looks at how a
   comment starts misses it, and the next run reads one comment where there were two.
6. **`# noqa` can come off its line after a deletion.** Deleting `object` from
   `@dec\nclass A(object):  # noqa` makes it an orphan in the body, since the class starts at its
   decorator. README.md's own example with `return (  # first` also leaves it on a line of its own.
7. **A line with only `else:` counts as blank, so blank lines are added,** if the body isn't a node
   that starts at its keyword. `else:\n    # about b\n    b` comes back with one after the `else:`.
8. **A character that isn't ASCII tears a continuation from its comment,** since `Source` counts
   bytes. Below `éé = 1  # one`, a `# more` that looks lined up leads the next statement.
