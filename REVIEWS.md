# Reviews

## 2027-01-08, at c9962df

One small bug was found. None was found in how a book reads, its numbers, its layout or its pages.

### Bug: an invisible mark hides a typed "— 2 —"

    printf '== a\nOne.\n\n\342\200\216— 2 —\n\nTwo.\n* Go -> b\n== b\nEnd.\n' > a.story
    tmp/main a.story --no-wrap

The three bytes are U+200E, a direction mark that pasted text often has.

- **Right answer:** exit 1 and no book, as without the mark. README.md refuses a story "if a reader
  could be shown … a paragraph such as "— 12 —"". The same mark doesn't hide "Turn to 2".
- **What it did:** exit 0, with no warning. The book has two lines that both look like `— 2 —`, and a
  reader who's told to turn to 2 comes to the false one first, in the middle of passage 1.
- The same happens with the mark after the last dash, or a soft hyphen after the first. In the wrapped
  book the false line is at the left margin. With the mark in `the end: — 1 —`, it's centred just as a
  heading is, though that line is refused without the mark.

### For the owner to decide

README.md or NOTES.md allows each of these, but each could hurt. All but the second exit with 0 and
no warning.

1. **A slip in an instruction can change the story.** `–> town`, with a dash in place of the hyphen, is
   printed and followed by THE END. `Set wet to yes` is printed, and sets nothing. With U+200E before
   them, `// fix this` and a misplaced `set wet to yes` are printed too.
2. **Everyday words are refused.** With `turn to: lọ sí`, "Ó lọ sí 12 Broad Street" is refused. This is
   NOTES.md's open question. The English "Her pages turn to 1960s gossip" is refused in any story.
3. **Other typed numbers are printed.** "Turn to p. 2", "Turn to #2" and "Turn to *2*" get through. Only
   the English "page" and "passage" are known, so with `turn to: lọ sí`, "Lọ sí page 2" is refused and
   "Lọ sí ojú ìwé 2" isn't. `title: — 2 —` is printed just like a heading.
4. **A comment after a story's own words goes into every choice.** `turn to: lọ sí // Yorùbá` gives
   "lọ sí // Yorùbá 2".
5. **The costs can point at the wrong variable.** One choice lowers `coins` and sets `beans`. Twenty
   scenes then differ by `beans`, and only the last shows `coins`. With `coins` declared first, it's
   charged 3.7 pages and `beans` 0.0. Yet cutting `coins` from the text saves just 0.2. An earlier
   ticket chose this rule.

### What was tried

- 1,500 random stories, against a throwaway reader and typesetter written from the tickets. They had
  their own words, titles, long words, both normal forms, CRLF and pages of 10 to 200 lines. Every
  choice read the same, and the wrapped and paged books agreed byte for byte.
- Own words at and past their widths, in several alphabets, and with accents, emoji, braces and digits.
  Some thirty kinds of prose that resemble a number, a heading or an instruction.
- A story that's empty, cut short, doubled or in UTF-16, and a book piped back in. `--out` through hard,
  soft and dangling links, onto the story and onto a folder. A full or closed output, and the edges of
  `--limit`, `--lines` and `--seed`.
- Over 500,000 situations with 300 words to a scene, 5,000 variables, 100,000 choices in a scene, a
  paragraph of 1.5 million words, `{if}` 100,000 deep, and 590,000 passages paged. The slowest took
  about 10 s and 540 MB, and nothing panicked.

## 2027-01-08, a second review, at 57803c4

One more bug was found, and it's one of time. No wrong book was found. The bug above is still there.

### Bug: a story with many short-lived flags takes minutes

Each chapter has a choice that sets a flag, which the next chapter recalls. Only the first eight flags
are kept for the ending. Save this as saga.py:

    import sys
    n, redundant = int(sys.argv[1]), len(sys.argv) > 2
    for i in range(n): print(f"variable v{i}: no, yes")
    for i in range(n):
        print(f"== s{i}\nChapter {i}.")
        if i > 8: print(f"{{if v{i-1}}}You said yes.{{end}}")
        print(f"* Yes -> s{i+1}\nset v{i} to yes\n* No -> s{i+1}")
        if redundant: print(f"set v{i} to no")
    print(f"== s{n}\n{{if {' and '.join(f'v{i}' for i in range(8))}}}You win.{{end}}")

Then run `python3 saga.py 1000 > a.story; time tmp/main a.story -o book`. With a second argument to
saga.py, each "No" also sets its flag to `no`, which it is already.

| Chapters | Situations | Pages | Time | With the redundant `set` |
|-|-|-|-|-|
| 300 | 149,759 | 237 | 3.5 s | 0.6 s |
| 500 | 252,159 | 397 | 12 s | 1.6 s |
| 1,000 | 508,159 | 797 | 86 s | 5.2 s |
| 1,500 | 764,159 | 1,197 | 304 s | 19 s |

- **Right answer:** the book in seconds. README.md says that a million situations "takes seconds", and
  warns only of memory for hundreds of variables. Seconds would do: at 1,000 chapters, the story with
  the redundant lines gets the same book and report, byte for byte, 16 times sooner.
- **What it did:** gave that book after a minute and a half, or five minutes at 1,500 chapters.
- It takes a long story, but not an unprintable one. With 490 chapters and ten flags kept for the
  ending, a book of 388 pages took 51 s, against 6 s.

### For the owner to decide

README.md or NOTES.md allows each of these. All exit with 0 and no warning.

1. **A comma in a number splits it.** `variable naira: 0, 1,500` has the values 0, 1 and 500. After
   `raise naira`, "You have ₦{naira}" prints "You have ₦1".
2. **Commenting out a choice gives its effects to the one above.** With `* A -> b`, `// * B -> b` and
   `set wet to yes` on three lines, choosing A sets `wet`.
3. **A writer's note can be printed.** After a soft return, the rest of a `//` comment is prose.
4. **Pasted text can run off the page.** Thirty words joined by no-break spaces are one line of 149
   columns, even with `--paged`.
5. **More typed numbers get through.** "– 2 –" with en dashes is printed as a paragraph, and wrapping
   can leave "— 2 —" on a line of its own. "Turn to: 2" and "Turn to ２" are printed. With
   `turn to: lọ sí ojú ìwé`, so is "Lọ sí 2".
6. **A cost isn't what cutting the variable would save.** This needs no variables that change together.
   In saga.py's story of 100 chapters, `v1` is charged 190 of the book's 383 passages. Take it out of
   the one condition that reads it, and the book still has 383.

### What was tried

- 40,000 damaged copies of the example and test stories, with marks, tags and odd characters put in,
  and lines moved or lost. None panicked, printed part of a book, or had a long or miscounted page.
- The costs of 4,000 small random stories, against compiling each again with one variable cut from the
  text. The extra passages agreed for 97% of the variables, and none that was called free saved any.
- Large stories in the shapes that writers use: hubs, epilogues that recall everything, local flags, and
  long Yorùbá prose. Only those with hundreds of variables took over 10 s.
- Conditions nested to their limit inside `{if}`s nested to theirs, one story inside another, misplaced
  comments, other arrows, and odd lists of values.
- The story from a pipe or /dev/stdin, and `--out` to a named pipe, to a private file, past a limit on
  file size, and to names that are 255 bytes long or aren't UTF-8. A closed or full standard error.
