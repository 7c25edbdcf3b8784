// What the writer is told about her story.
import unicode
import ./compile { Compiled }
import ./costs { Cost }
import ./layout
import ./story { Story }

pub fn summary(tale: Story, compiled: Compiled) -> Text {
  scenes = tale.scenes.size.with_noun("scene", "scenes")
  situations = compiled.situations.size.with_noun("situation", "situations")
  passages = compiled.book.passages.size.with_noun("passage", "passages")
  totals = "{scenes}, {situations}, {passages}, about {pages(compiled.lines)} pages."
  if compiled.costs.is_empty() { totals } else { "{totals}\n\n{cost_table(compiled.costs)}" }
}

fn cost_table(dearest_first: [Cost]) -> Text {
  var rows: List<List<Text>> = [["Variable", "Extra pages", "Extra passages", "Most copied scene"]]
  for cost in dearest_first {
    rows.push([
      cost.variable,
      pages(cost.lines),
      cost.passages.with_commas(),
      cost.worst_scene else "-",
    ])
  }

  unicode.format_table(rows, [:left, :right, :right]).trim_end()
}

fn pages(lines: Int) -> Text { (F64(lines) / F64(layout.lines_per_page)).to_fixed(1) }
