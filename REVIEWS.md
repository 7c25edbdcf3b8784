# Reviews

## 2027-01-08, at c9962df

One small bug was found. None was found in how a book reads, its numbers, its layout or its pages.

### Bug: an invisible mark hides a typed "— 2 —"

    printf '== a\nOne.\n\n\342\200\216— 2 —\n\nTwo.\n* Go -> b\n== b\nEnd.\n' > a.story
    tmp/main a.story --no-wrap

The three bytes are U+200E, a direction mark that pasted text often has.

- **Right answer:** exit 1 and no book, as without the mark. README.md refuses a story "if a reader
  could be shown … a paragraph such as "— 12 —"". The same mark doesn't hide "Turn to 2".
- **What it did:** exit 0, with no warning. The book has two lines that both look like `— 2 —`, and a
  reader who's told to turn to 2 comes to the false one first, in the middle of passage 1.
- The same happens with the mark after the last dash, or a soft hyphen after the first. In the wrapped
  book the false line is at the left margin. With the mark in `the end: — 1 —`, it's centred just as a
  heading is, though that line is refused without the mark.

### For the owner to decide

README.md or NOTES.md allows each of these, but each could hurt. All but the second exit with 0 and
no warning.

1. **A slip in an instruction can change the story.** `–> town`, with a dash in place of the hyphen, is
   printed and followed by THE END. `Set wet to yes` is printed, and sets nothing. With U+200E before
   them, `// fix this` and a misplaced `set wet to yes` are printed too.
2. **Everyday words are refused.** With `turn to: lọ sí`, "Ó lọ sí 12 Broad Street" is refused. This is
   NOTES.md's open question. The English "Her pages turn to 1960s gossip" is refused in any story.
3. **Other typed numbers are printed.** "Turn to p. 2", "Turn to #2" and "Turn to *2*" get through. Only
   the English "page" and "passage" are known, so with `turn to: lọ sí`, "Lọ sí page 2" is refused and
   "Lọ sí ojú ìwé 2" isn't. `title: — 2 —` is printed just like a heading.
4. **A comment after a story's own words goes into every choice.** `turn to: lọ sí // Yorùbá` gives
   "lọ sí // Yorùbá 2".
5. **The costs can point at the wrong variable.** One choice lowers `coins` and sets `beans`. Twenty
   scenes then differ by `beans`, and only the last shows `coins`. With `coins` declared first, it's
   charged 3.7 pages and `beans` 0.0. Yet cutting `coins` from the text saves just 0.2. An earlier
   ticket chose this rule.

### What was tried

- 1,500 random stories, against a throwaway reader and typesetter written from the tickets. They had
  their own words, titles, long words, both normal forms, CRLF and pages of 10 to 200 lines. Every
  choice read the same, and the wrapped and paged books agreed byte for byte.
- Own words at and past their widths, in several alphabets, and with accents, emoji, braces and digits.
  Some thirty kinds of prose that resemble a number, a heading or an instruction.
- A story that's empty, cut short, doubled or in UTF-16, and a book piped back in. `--out` through hard,
  soft and dangling links, onto the story and onto a folder. A full or closed output, and the edges of
  `--limit`, `--lines` and `--seed`.
- Over 500,000 situations with 300 words to a scene, 5,000 variables, 100,000 choices in a scene, a
  paragraph of 1.5 million words, `{if}` 100,000 deep, and 590,000 passages paged. The slowest took
  about 10 s and 540 MB, and nothing panicked.
