// Small track maps for tests.

import ./track { Link }

// Reads a layout such as "ABC BD", in which each letter is a section that leads to the one after
// it.
pub fn links_of(layout: Str) -> List<Link> {
  var links = List<Link>()
  for line in layout.words() {
    for i in 1..line.size {
      links.push(Link { from: line[i - 1..i], to: line[i..i + 1] })
    }
  }

  links
}

// Each letter once, in order.
pub fn sections_of(layout: Str) -> List<Text> {
  var names = layout.char_list().filter(letter => letter != ' ').map(letter => "{letter}").sorted()
  names.dedup()
  names
}
