// Small track maps for tests.

import ./track { Link }

// Reads lines such as "ABC BD", in which each letter is a section that leads to the one after it.
pub fn links_of(lines: Str) -> List<Link> {
  var links = List<Link>()
  for line in lines.words() {
    for i in 1..line.size {
      links.push(Link { from: line[i - 1..i], to: line[i..i + 1] })
    }
  }

  links
}

// Each letter once, in order.
pub fn sections_of(lines: Str) -> List<Text> {
  var names = lines.char_list().filter(letter => letter != ' ').map(letter => "{letter}").sorted()
  names.dedup()
  names
}
