# Notes

## Open questions
- **What do the writers' stories look like today?** SPEC.md names no format, so the program has a
  small one of its own. Stories in Twine or Ink would have to be converted.
- **What is a page?** The reader turns to a passage's number, as in a gamebook, and several passages
  can share a sheet. Pages are only counted to say what the book and its variables cost.

## Rules that must always hold
1. Whatever choices I make, the book reads just as the original story does.
2. Two passages become one only if their text and all that can follow them agree.
3. Every number that I'm told to turn to is a passage in the book.
4. I can reach every passage, starting from passage 1.
5. We never pay to print two passages that read alike from there on.
6. A story with more situations than the limit is refused. We never get part of a book.
