# Notes

## Rules that must always hold
1. Whatever choices I make, the book reads just as the original story does, in which nothing is ever
   forgotten.
2. Two passages become one exactly when their text and all that can follow them agree, so we never
   pay to print two that read alike from there on.
3. Every number that I'm told to turn to is a passage in the book.
4. I can reach every passage, starting from passage 1.
5. A story with more situations than the limit is refused, and we never get part of a book. A variable
   that the story is done with never counts against the limit.
6. No book has a typed passage number in it, such as "— 12 —", or "turn to 12" in English or in the
   story's own words. No invisible character gets one in.
7. No choice ever takes a condition or an effect from under a commented-out choice.
8. Without `--paged`, a story's `turn to:` and `the end:` lines change no passage's number, and no
   choice's destination.
9. Paging loses and repeats nothing, so rules 1 to 7 hold for a paged book too.
10. In a paged book, no choice leads to another passage that's on a spread with its own.
11. No page has more lines than `--lines` allows.

## Other rules
- A story that's over the limit is told which scene has the most situations so far, and which needed
  variables differ there.
- Passages read alike only if their choices are in the same order. Different scenes can merge.
- A line ends at any of Unicode's line breaks, such as a word processor's soft return or page break,
  and each counts toward the line numbers in messages.
- Spare spaces and empty paragraphs are dropped, and names and text are put in Unicode's normal
  form C, even where a tag comes between a letter and its accent.
- A space with no width is always dropped. A no-break space, or any other kind, is only kept inside a
  word, as in "₦ 500". The other invisible characters are those that Unicode calls default
  ignorable, such as a joiner or a direction mark. One is kept unless its word has nothing to see.
- A name is made of letters in any alphabet, digits, `_` and `-`, and its case matters. A variable
  can't be called `if`, `else`, `end` or `not`, and a value can't be called `not` or `at`.
- "A few values" is taken to mean 256 at most. Values that are numbers have to be in rising order.
- A condition or an `{if}` can be nested about 200 deep.
- An invisible character after its `//` doesn't hide a commented-out choice. The first instruction
  below one is named, and is told to be commented out even if it has another mistake.
- A choice's effects happen in order, and each one's `if` sees what the earlier ones did.
- A story that's refused for a mistake that a reader could meet is told a shortest way there.
- A story is refused if its prose has a control character, a `->`, or a line that's a whole
  instruction, such as `set wet to yes`. Only one mistake is reported in a run.
- These get a warning, and the book is still made: a scene that can't be reached or a choice that's
  never on offer (both are left out), and a situation with no way to an ending.
- A typed number is refused at the line of its scene's heading, its choice, the title, `turn to:` or
  `the end:`. Of several, the first in the file is named, except that an English one in the title
  always comes first. Capitals don't hide a "turn to 12" or a "lọ sí 12", but other accents make
  other words, so "lo si 12" is printed.
- "Turn to 1960s gossip" counts as a typed number. "— 2 —" doesn't as a title, or with other dashes.
- A story's own words are measured once their spare spaces are dropped, so words that are nothing but
  an accent count as empty. They have to fit even with `--no-wrap`, or if they're never printed.
- If the words for "turn to" begin with a character that has no capital, such as an apostrophe, a
  choice without a label prints them as they are.
- Among copies that differ only by one variable, it's charged for all but the longest. If forgetting
  it would save more once the variables declared after it were forgotten, it's charged that instead.
  One that will only be raised or lowered from there on isn't charged, though it's needed.
- The wrapped layout is 64 columns wide, title included. The report counts its pages, even with
  `--no-wrap`.
- With `--paged`, a variable is still charged for its passages' own lines and the gaps below them,
  and not for running heads or for what's left blank.
- A `title:` with no words still takes pages 1 and 2, and both are blank.
- Only what a reader could be shown has to fit on a page. Where scenes that need the most lines have
  merged, the first in the file is named. Any other reason to refuse the story is given first.
- `--out` is refused if it names the story.
