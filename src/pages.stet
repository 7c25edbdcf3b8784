// Sets passages in pages. Pages are counted from 0 here, at the right-hand page that passage 1
// begins. A title and the blank page after it come before that, and don't change the spreads.
part page_rules

import ./blocks { Block }
import ./book { Passage }
import ./layout
import ./story { Language }

// The most lines on a page.
pub type Length = Int where 10 <= it <= 200

// This is for when --lines isn't given. The report counts an unpaged book's pages by it too.
pub const default_length: Length = 40

// A blank page has no blocks.
pub type Page = List<Block>

// Lines that have to stay together don't fit on a page.
pub data TooTall {}

const head_lines = 2  // The running head, and the blank line below it.

// Keeps the passages in the order given. One that's linked to another on the spread where its
// heading would fall begins the next spread.
pub fn set(passages: [Passage], length: Length, language: Language) -> List<Page> {
  claim if succeeds { has_no_spoiler(result, passages) }
  claim if succeeds {
    all_blocks(result) == blocks_of(passages, passages.size, language)
  }

  claim if succeeds {
    every page in result { lines_on(page) <= length }
  }

  var setter = Setter(length)
  for position in 0..passages.size {
    invariant setter.length == length and has_no_spoiler(setter.pages(), passages)
    invariant all_blocks(setter.pages()) == blocks_of(passages, position, language)

    setter.add_passage(passages, position, language)
  }

  setter.finish()
}

// The shortest page that can take the block.
pub fn lines_needed(block: Block) -> Int { head_lines + block.height() }

pub type Setter {
  length: Length,
  done: List<Page> = [],
  page: Page = [],
  used: Int = head_lines,    // The lines of `page` so far, with the gap below its last block.
  in_view: List<Size> = [],  // The passages on its spread so far.
}
  claim every page in @done { lines_on(page) <= @length }
  claim lines_on(@page) <= @length and @used == 2 + @page.sum(lines_with_gap)
  claim is_in_view(@done + [@page], @in_view)

spec fn Setter.pages(self) -> [Page] { @done + [@page] }

pub fn Setter.new(length: Length) -> Setter { Setter { length } }

pub fn Setter.add_passage(edit self, passages: [Passage], position: Size, language: Language) {
  claim @length == old @length
  claim if has_no_spoiler((old self).pages(), passages) { has_no_spoiler(@pages(), passages) }
  claim if succeeds {
    all_blocks(@pages())
      == all_blocks((old self).pages()) + blocks.cut(passages[position], position, language)
  }

  for block in blocks.cut(passages[position], position, language) { @add(passages, block) }
}

// Whether the passage is linked to one on the spread where its heading would fall. `opening` is the
// height of its first block.
pub fn Setter.would_spoil(self, passages: [Passage], position: Size, opening: Size) -> Bool {
  begins_a_spread = is_right_hand(@done.size) and not @has_room_for(opening)
  not begins_a_spread and @has_link_in_view(passages, position)
}

fn Setter.add(edit self, passages: [Passage], take block: Block) {
  claim @length == old @length
  claim if has_no_spoiler((old self).pages(), passages) { has_no_spoiler(@pages(), passages) }
  claim if succeeds {
    all_blocks(@pages()) == all_blocks((old self).pages()) + [old block]
  }

  if lines_needed(block) > @length { fail TooTall {} }
  if not @has_room_for(block.height()) { @turn_page() }
  while @has_link_in_view(passages, block.position) {
    invariant @length == old @length and @has_room_for(block.height())
    invariant if has_no_spoiler((old self).pages(), passages) { has_no_spoiler(@pages(), passages) }
    invariant all_blocks(@pages()) == all_blocks((old self).pages())

    @turn_page()
  }

  @used += block.height() + block.gap
  @in_view.push_unique(block.position)
  @page.push(block)
}

fn Setter.has_room_for(self, height: Size) -> Bool { @used + height <= @length }

fn Setter.has_link_in_view(self, passages: [Passage], position: Size) -> Bool {
  @in_view.any(other => {
    other != position
      and (passages[other].targets.has(position) or passages[position].targets.has(other))
  })
}

fn Setter.turn_page(edit self) {
  claim @length == old @length and @done == (old self).pages() and @page == []

  if is_right_hand(@done.size) { @in_view.clear() }
  @done.push(replace(edit @page, []))
  @used = head_lines
}

fn Setter.finish(take self) -> List<Page> {
  @turn_page()
  @done
}

fn is_right_hand(index: Size) -> Bool { index % 2 == 0 }

pub fn page_text(page: [Block], index: Size) -> Text {
  claim result.bytes == printed_page(page, index)
  claim line_count(result.bytes) == lines_on(page)

  last = page.last() else return ""
  var text = layout.running_head(page[0].position, last.position, is_right_hand(index)) + "\n\n"
  for block in page[..page.size - 1] { text.add(block.text + "\n".repeat(block.gap)) }

  text + last.text
}
