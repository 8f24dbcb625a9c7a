// What the help, “How to play”, has to say.
import test_tabs { css, role }
import ./helpers/steps { choose, open_voyage }

with test_tabs

test "the help says when the cat will come" {
  tab = open_voyage(1)
  expect tab.is_disabled("Ask the cat")
  tab.click("How to play")
  expect tab.has_text(role(:dialog), "Once you know his frame")
}

test "the help explains the smoke, the chalk and its keys, and the fourth star" {
  tab = open_voyage(1)
  tab.click("How to play")
  for words in [
    "candle smoke",
    "Chalk a cross in it",
    "Chalk a ring in it",
    "For the fourth star",
  ] {
    expect tab.has_text(role(:dialog), words)
  }
}

test "whatever hovering says, the help says too" {
  tab = open_voyage(1)
  choose(tab, "Galley")
  titled = tab.texts(css("[title]"))
  hints = titled.filter_map(name => tab.attribute(css("[title]", text: name), "title"))
  expect hints.size == titled.size > 0

  tab.click("How to play")
  expect hints.filter(hint => not tab.has_text(role(:dialog), hint)) == []
}
