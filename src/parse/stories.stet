// Reads a story's file: its declarations, and then its scenes. README.md shows the format.
import /src/story { Mistake, Story }
import ./declarations
import ./lines
import ./scenes

pub fn parse(file: [u8]) -> Story {
  source = lines.decode(file)
  (declaration_lines, scene_lines) = lines.cut_before(source, :heading)
  var story = declarations.parse(declaration_lines)
  if scene_lines.is_empty() { fail Mistake { line: 1, message: "the story has no scenes" } }
  story.scenes = scenes.parse(scene_lines, story.variables)
  story
}
