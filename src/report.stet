// What the writer is told about her story.
import unicode
import ./compile { Compiled }
import ./costs { Cost }
import ./explore { Stuck, TooManySituations }
import ./story { Mistake, Story }

// `page_count` is none unless the book was set in pages.
pub fn summary(story: Story, compiled: Compiled, page_length: Int, page_count: Int?) -> Text {
  scenes = story.scenes.size.with_noun("scene", "scenes")
  situations = compiled.explored.situations.size.with_noun("situation", "situations")
  passages = compiled.book.passages.size.with_noun("passage", "passages")
  extent = match page_count {
    some(count) => count.with_noun("page", "pages")
    none => "about {pages(compiled.lines, page_length)} pages"
  }

  totals = "{scenes}, {situations}, {passages}, {extent}."
  if compiled.costs.is_empty() { return totals }
  "{totals}\n\n{cost_table(compiled.costs, page_length)}"
}

fn cost_table(dearest_first: [Cost], page_length: Int) -> Text {
  var rows: List<List<Text>> = [["Variable", "Extra pages", "Extra passages", "Most copied scene"]]
  for cost in dearest_first {
    rows.push([
      cost.variable,
      pages(cost.lines, page_length),
      cost.passages.with_commas(),
      cost.worst_scene else "-",
    ])
  }

  unicode.format_table(rows, [:left, :right, :right]).trim_end()
}

fn pages(lines: Int, page_length: Int) -> Text { (F64(lines) / F64(page_length)).to_fixed(1) }

pub fn mistake_text(file: Str, mistake: Mistake) -> Text {
  "{file}:{mistake.line}: {mistake.message}"
}

pub fn stuck_text(file: Str, stuck: Stuck) -> Text {
  var text = mistake_text(file, stuck.mistake)
  if not stuck.steps.is_empty() { text.add("\nA reader gets there by these choices:") }
  for step in stuck.steps {
    text.add("\n  {step.scene}: {if step.label.is_empty() { "(reads on)" } else { step.label }}")
  }

  text
}

pub fn excess_text(excess: TooManySituations) -> Text {
  var text = "the story has more than {excess.limit.with_noun("situation", "situations")}.\n"
  if not excess.variables.is_empty() {
    text.add(
      "So far '{excess.scene}' has the most, which differ in {excess.variables.join(", ")}.\n"
    )
  }

  text + "Raise --limit, or give the story less to remember at one time."
}
