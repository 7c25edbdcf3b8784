// Cuts a passage's printed text at each place where a page may end.
import ./book { Passage }
import ./layout { SetPassage }
import ./story { Language }

// Lines that stay together, from the passage at `position`. Each ends with a line feed. `gap`
// counts the blank lines below them, which are dropped if the page ends there.
pub data Block { position: Size, text: Text, gap: Size }

pub fn Block.height(self) -> Size { layout.height(@text) }

pub spec fn with_gap(block: Block) -> [u8] { block.text.bytes + "\n".repeat(block.gap).bytes }

// There's a block for each line of prose. The first also has the heading, and the last has the
// choices or THE END. A passage with no prose is one block.
pub fn cut(passage: Passage, position: Size, language: Language) -> List<Block> {
  // Together they're just the passage's text.
  claim result.flat_map(with_gap)
    == layout.passage_text(passage, position, :wrapped, language).bytes
  claim every block in result { block.position == position }

  SetPassage { text, prose_start, prose_end } =
    layout.set_passage(passage, position, :wrapped, language)
  var blocks = List<Block>(), start = 0
  for at in prose_start..prose_end {
    invariant 0 <= start <= text.size and blocks.flat_map(with_gap) == text.bytes[..start]

    is_first_line = at == prose_start
    if begins_a_line(text, at) and not is_first_line {
      blocks.push(block_of(text[start..at], position))
      start = at
    }
  }

  blocks.push(block_of(text[start..], position))
  blocks
}

// A blank line doesn't count, since it belongs to the gap of the block above.
fn begins_a_line(text: Str, at: Int) -> Bool { text[at - 1] == '\n' and text[at] != '\n' }

fn block_of(piece: Str, position: Size) -> Block {
  claim result.position == position and with_gap(result) == piece.bytes

  text = "{piece.trim_end_chars("\n")}\n"
  Block { position, gap: piece.size - text.size, text }
}
