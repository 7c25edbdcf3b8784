// What has to be true of a book's pages. These are only for claims.
part of pages

// The first page is a spread by itself, and the rest are in pairs.
spec fn spread_of(index: Int) -> Int { (index + 1) / 2 }

// No choice leads to another passage that has any text on a spread with its own.
pub spec fn has_no_spoiler(pages: [Page], passages: [Passage]) -> Bool {
  every a in 0..pages.size {
    every b in 0..pages.size {
      if spread_of(a) == spread_of(b) {
        every from in pages[a] {
          every to in pages[b] { not leads_to_another(passages, from.position, to.position) }
        }
      }
    }
  }
}

spec fn leads_to_another(passages: [Passage], from: Size, to: Size) -> Bool {
  from != to and passages.get(from) is some(passage) and passage.targets.has(to)
}

// Every passage on the last spread is listed.
spec fn is_in_view(pages: [Page], listed: [Size]) -> Bool {
  every index in 0..pages.size {
    if spread_of(index) == spread_of(pages.size - 1) {
      every block in pages[index] { listed.has(block.position) }
    }
  }
}

pub spec fn all_blocks(pages: [Page]) -> [Block] { pages.flat_map(page => page) }

// The blocks of the first `count` passages, in order.
pub spec fn blocks_of(passages: [Passage], count: Int, language: Language) -> [Block] {
  range_list(0, min(count, passages.size))
    .flat_map(position => blocks.cut(passages[position], position, language))
}

// The head, a blank line and the blocks, with only the gap at the foot left out.
pub spec fn printed_page(page: [Block], index: Size) -> [u8] {
  last = page.last() else return []
  layout.running_head(page[0].position, last.position, index % 2 == 0).bytes
    + "\n\n"
    + page[..page.size - 1].flat_map(blocks.with_gap)
    + last.text.bytes
}

pub spec fn line_count(text: [u8]) -> Int { text.count(byte => byte == '\n') }

pub spec fn lines_on(page: [Block]) -> Int {
  last = page.last() else return 0
  2 + page.sum(lines_with_gap) - last.gap
}

spec fn lines_with_gap(block: Block) -> Int { line_count(block.text.bytes) + block.gap }
