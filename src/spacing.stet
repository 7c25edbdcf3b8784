// Drops what a reader couldn't see. Pasted text has many kinds of space, which look alike.
import unicode
import ./meaning

// This is empty if nothing in the text can be seen. An invisible character such as a joiner is kept
// beside a visible one, since it can change how that's drawn.
pub fn trim(text: Str) -> Str {
  claim result.bytes == meaning.visible(text.bytes)

  trimmed = unicode.trim(text)
  if trimmed.chars.all(is_invisible) { "" } else { trimmed }
}

pub fn is_invisible(c: Char) -> Bool { c.is_space() or unicode.is_default_ignorable(c) }

// Drops the spare spaces and empty paragraphs that hidden sentences leave behind, so that texts
// which look alike on paper are equal. A no-break space inside a word stays, to hold it together.
pub fn tidy(text: Str) -> Text {
  claim result.bytes == meaning.tidied(text.bytes.parts('\n'))

  var tidied = ""
  tidied.reserve(text.size)
  spec paragraphs = text.bytes.parts('\n')
  for paragraph in text.split('\n') {
    spec done = paragraphs.size - _rest.remaining().size

    invariant done >= 0 and _rest.remaining() == paragraphs[done..]

    // The text so far is what the paragraphs so far mean.
    invariant tidied.bytes == meaning.tidied(paragraphs[..done])

    add_paragraph(edit tidied, paragraph)
  }

  tidied
}

fn add_paragraph(edit text: Text, paragraph: Str) {
  spec words = paragraph.bytes.word_list()
  claim text.bytes == meaning.joined((old text).bytes, '\n', meaning.spaced(words))

  var gap: Ascii = '\n'
  for word in paragraph.words() {
    spec done = words.size - _rest.remaining().size

    invariant done >= 0 and _rest.remaining() == words[done..]

    // The paragraph so far is what its words so far mean.
    invariant text.bytes == meaning.joined((old text).bytes, '\n', meaning.spaced(words[..done]))
    invariant gap == if meaning.spaced(words[..done]).size == 0 { '\n' } else { ' ' }

    seen = trim(word)
    if seen.is_empty() { continue }
    if not text.is_empty() { text.push(gap) }
    text.add(seen)
    gap = ' '
  }
}
