import test_tabs { BrowserTab, css, open_tab }

import ../helpers { drag, pick, verdict }

with test_tabs

fn own_tiles(tab: BrowserTab) -> List<Text> { tab.texts(css(".own .tile")) }

test "a new picture keeps the old one, and has a history of its own" {
  tab = open_tab("/")
  drag(tab, [(3, 0)])
  tab.click("New")
  expect verdict(tab) == "Nothing painted yet" and tab.is_disabled("Undo")
  tab.click("Pictures")
  expect own_tiles(tab) == ["Untitled 15 × 15 Blank", "Time for tea 15 × 15 8 undecided"]
  tab.click("Close")
  drag(tab, [(0, 0)])
  pick(tab, "Open Time for tea")
  expect verdict(tab) == "8 cells undecided"
  tab.click("Undo")
  expect verdict(tab) == "16 cells undecided" and tab.is_disabled("Undo")
}

// A separate solver, which lists every way to lay out each clue, gave these grades.
test "each sample shows its grade" {
  tab = open_tab("/")
  tab.click("Pictures")
  expect tab.texts(css(".samples .tile")) == [
    "Time for tea 15 × 15 16 undecided",
    "Night owl 15 × 15 ★☆☆☆ Gentle",
    "Spare key 15 × 5 ★☆☆☆ Gentle",
    "With love 10 × 10 ★★☆☆ Moderate",
    "Office cat 15 × 15 ★★☆☆ Moderate",
    "Plain sailing 15 × 15 ★★☆☆ Moderate",
    "There she blows 20 × 14 ★★★☆ Tricky",
    "Rainy day 15 × 15 ★★★★ Fiendish",
  ]
  tab.click("Start from There she blows")
  expect tab.is_visible("5 rounds of reasoning") and tab.value("Width") == "20"
}

test "the picture that's deleted is the one that was asked about, whichever is open" {
  tab = open_tab("/")
  for name in ["Bee", "Cow"] {
    tab.click("New")
    tab.type("Picture's name", name)
  }

  names: List<Text> = ["Cow", "Bee", "Time for tea"]
  doomed = names[each(0..3)]
  tab.click("Pictures")
  tab.click("Delete {doomed}")
  expect tab.is_visible("Delete “{doomed}”?")
  tab.click("Delete")
  expect tab.texts(css(".own .name")) == names.filter(name => name != doomed)
}

test "deleting asks first, and deleting the last picture leaves a blank one" {
  tab = open_tab("/")
  tab.press("i")
  tab.click("Pictures")
  tab.click("Delete Time for tea")
  tab.click("Cancel")
  expect tab.is_visible("Open Time for tea")
  tab.click("Delete Time for tea")
  tab.click("Delete")
  expect own_tiles(tab) == ["Untitled 15 × 15 Blank"]
  tab.click("Close")
  expect tab.is_disabled("Undo")
}
