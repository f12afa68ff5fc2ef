fn bar(phrase: Phrase, density: Density) -> Text {
  var text = ""
  for step in 0..steps_per_bar {
    text.add(if phrase.note_at(step, density) is some(degree) { "{degree}" } else { "." })
  }

  text
}

test "the theme fills in as its density rises" {
  expect bar(theme, 3) == "0.....4.....2..."
  expect bar(theme, 8) == "0..23.4.5.4.2.1."
  expect bar(theme, 16) == "0212324356432412"
}

test "a bar has as many notes as its density" (phrase: Phrase, density: Density) {
  expect bar(phrase, density).bytes.count(mark => mark != '.') == density
}

test "an idle child doesn't sound like its idle parent" (parent: Phrase, name: Text, twin: u8) {
  child = parent.varied(name, twin)
  expect child.entry != parent.entry
  expect skeleton.any(at => child.melody[at] != parent.melody[at])
}

test "a program's name and its place among twins choose the variation" {
  expect theme.varied("yes", 0) == theme.varied("yes", 0)
  expect theme.varied("yes", 0) != theme.varied("cat", 0)
  expect theme.varied("yes", 0) != theme.varied("yes", 1)
}
