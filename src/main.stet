// turnto STORY
//
// The book goes to standard output or to a file. All that's for the writer goes to standard error.
import cli
import io
import ./book { Book }
import ./compile
import ./explore { Stuck, TooManySituations }
import ./layout
import ./pages
import ./paging { Edition }
import ./parse/stories
import ./report
import ./story { Mistake, Story }
import ./typed_numbers
import ./warnings

// Turns an interactive story into a book of numbered passages.
data Options {
  story: cli.File,
  out: cli.File?,  // write the book to this file
  seed: Int = 1,  // another seed shuffles the passages another way
  limit: explore.Limit = 1_000_000,  // give up if the story has more than N situations
  no_wrap: Bool,  // keep each paragraph on one line, for a word processor
  paged: Bool,  // set the book in pages, with no choice in view of where it leads
  lines: pages.Length?,  // with --paged, put at most N lines on a page (default: 40)
}
  where paged or lines is none, "--lines needs --paged",
    not (paged and no_wrap), "--paged can't be used with --no-wrap"

Options is cli.Cli { story as "STORY", out as "-o --out" }

fn Options.style(self) -> layout.Style {
  if @no_wrap { :unwrapped } else { :wrapped }
}

type Failure { exit_code: u8, message: Text }

const bad_story: u8 = 1
const bad_command: u8 = 2
const lost_output: u8 = 3

fn main() -> u8 {
  // Apart from --help, only `write_book` prints or saves anything. It's called once at most, and
  // after compiling, so a story that's refused doesn't get part of a book.
  claim never uses Stdout except [write_book, cli.read, cli.report]
  claim never uses files except [write_book, files.read]
  claim write_book.calls.size <= 1
  claim before write_book(_, _, _, _) { compile.compile returned _ }

  // The book that's written is one that was checked for typed numbers, and so is one that's paged.
  claim before write_book(_, written, _, _) { typed_numbers.check(finished: written) returned _ }
  claim before write_book(_, _, edition, _) {
    if edition is some(written) {
      any paging.paginate(_, compiled, _) returned paged {
        identical(paged, written) and typed_numbers.check(finished: compiled.book) returned _
      }
    }
  }

  options = cli.read<Options>("turnto") catch e { return cli.report(e) }
  run(options) catch e {
    name = options.story.path().display()
    failure = match e {
      Failure(given) => given
      Mistake(mistake) => Failure {
        exit_code: bad_story,
        message: report.mistake_text(name, mistake),
      }
      Stuck(stuck) => Failure { exit_code: bad_story, message: report.stuck_text(name, stuck) }
      TooManySituations(excess) => Failure {
        exit_code: bad_story,
        message: report.excess_text(excess),
      }
    }

    io.print_error("turnto: {failure.message}")
    return failure.exit_code
  }

  0
}

fn run(options: Options) {
  // Standard output gets just the book that was compiled with the given limit and seed.
  claim if succeeds and options.out is none and not options.paged {
    any compile.compile(story, limit, seed) returned made {
      limit == options.limit
        and seed == options.seed
        and io.printed() == layout.printed_book(
          story.title?.text,
          made.book.passages,
          if options.no_wrap { :unwrapped } else { :wrapped },
          story.language(),
        )
    }
  }

  // With --paged it gets just that book's pages, at the given length.
  claim if succeeds and options.out is none and options.paged {
    any compile.compile(story, limit, seed) returned made {
      limit == options.limit
        and seed == options.seed
        and any paging.paginate(paged_story, paged_book, length) returned edition {
          paged_story == story
            and identical(paged_book, made)
            and length == (options.lines else 40)
            and io.printed() == edition.printed_pages().flat_map(text => text.bytes)
        }
    }
  }

  story = stories.parse(read_story(options))
  compiled = compile.compile(story, options.limit, options.seed)
  typed_numbers.check(story, compiled.explored, compiled.book)
  page_length = options.lines else pages.default_length
  edition: Edition? = if options.paged {
    paging.paginate(story, compiled, page_length)
  } else {
    none
  }

  write_book(story, compiled.book, edition, options)

  for warning in warnings.find(story, compiled.explored) {
    io.print_error("warning: {report.mistake_text(options.story.path().display(), warning)}")
  }

  io.print_error(report.summary(story, compiled, page_length, edition?.page_count()))
}

fn read_story(options: Options) -> List<u8> {
  io.read(options.story.path()) catch e { fail Failure { exit_code: bad_command, message: "{e}" } }
}

// With --paged, `edition` has the book's pages, and those are written in its place.
fn write_book(story: Story, finished: Book, edition: Edition?, options: Options) {
  claim if succeeds and options.out is none and edition is some(paged) {
    io.printed() == paged.printed_pages().flat_map(text => text.bytes)
  }

  claim if succeeds and options.out is none and edition is none {
    io.printed() == layout.printed_book(
      story.title?.text,
      finished.passages,
      options.style(),
      story.language(),
    )
  }

  style = options.style()
  language = story.language()

  // An unpaged book goes a passage at a time, so that it's never all in memory as text. Its proof
  // is far slower if the title is only added when there is one, or if the loop isn't over
  // positions.
  front: Text = if story.title is some(title) { layout.title_text(title.text, style) } else { "" }
  {
    protect_story(options)
    io.save_or_print(options.out?.path(), add => match edition {
      some(paged) => for text in paged.printed_pages() { add(text) }
      none => {
        add(front)
        for position in 0..finished.passages.size {
          add(layout.passage_text(finished.passages[position], position, style, language))
        }
      }
    })
  } catch io.Error(e) {
    fail Failure { exit_code: lost_output, message: "can't write the book: {e}" }
  }
}

fn protect_story(options: Options) {
  if options.out is some(out) and io.is_same_file(out.path(), options.story.path()) {
    fail Failure { exit_code: bad_command, message: "the book would overwrite the story" }
  }
}
