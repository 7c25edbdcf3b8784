// Characters that can't be seen, and that pasted text can have anywhere.
import unicode

// Both ends of each of the ranges that Unicode lists, and a few common ones from in between.
pub fn samples() -> List<Char> {
  ranges = unicode.property_ranges("Default_Ignorable_Code_Point") else panic("it's a property")
  ranges.filter_map(code => Char.of(u32(code))) + ['\u{200c}', '\u{200d}', '\u{200e}', '\u{2066}']
}

// Puts the prefix at the start of every line.
pub fn before_each_line(source: Str, prefix: Str) -> Text {
  source.lines().map(line => "{prefix}{line}\n").join("")
}
