// Cuts a passage's printed text at each place where a page may end.
import ./book { Passage }
import ./layout

// Lines that stay together, from the passage at `position`. Each ends with a line feed. `gap`
// counts the blank lines below them, which are dropped if the page ends there.
pub data Block { position: Size, text: Text, gap: Size }

pub fn Block.height(self) -> Size { @text.bytes.count(byte => byte == '\n') }

// There's a block for each line of prose. The first also has the heading, and the last has the
// choices or THE END. A passage with no prose is one block.
pub fn cut(passage: Passage, position: Size) -> List<Block> {
  text = layout.passage_text(passage, position, :wrapped)
  prose_start = text.cut_text("\n\n").0.size + 2
  prose_end = text.trim_end().cut_last_text("\n\n").0.size
  var blocks = List<Block>(), start = 0
  for at in prose_start + 1..prose_end {
    if text[at - 1] == '\n' and text[at] != '\n' {
      blocks.push(block_of(text[start..at], position))
      start = at
    }
  }

  blocks.push(block_of(text[start..], position))
  blocks
}

fn block_of(piece: Str, position: Size) -> Block {
  text = "{piece.trim_end_chars("\n")}\n"
  Block { position, gap: piece.size - text.size, text }
}
