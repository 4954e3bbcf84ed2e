import test_tabs { css, open_tab }
import ../helpers { drawn_length, go_to_year }

with test_tabs

test "the cave draws each stone at its length, and its plaques give the gap and the drops" {
  tab = open_tab("/")
  expect drawn_length(tab, ".scene .stalactite").is_near(45.64, 0.05)
  expect drawn_length(tab, ".scene .stalagmite").is_near(63.56, 0.05)
  expect tab.texts(css(".plaque text"))
    == ["90.8 cm", "room for", "a sheep", "4,461,292,800", "drops so far"]
  tab.type("Timeline", "1000")
  expect (
    drawn_length(tab, ".scene .stalactite") + drawn_length(tab, ".scene .stalagmite")
  ).is_near(200.0, 0.1)
  expect tab.texts(css(".gap text")) == ["no gap, but", "one column"]
}

test "a cup that's held out in a drought hangs empty until the water comes back" {
  tab = open_tab("/")
  tab.click("Start a drought")
  tab.click("Borrow a cupful")
  for (number, cups, trickles) in [(4500, 1, 0), (4599, 1, 0), (4600, 1, 1), (4601, 0, 0)] {
    go_to_year(tab, number)
    expect (tab.count(css(".scene .cup")), tab.count(css(".scene .trickle"))) == (cups, trickles)
  }

  go_to_year(tab, 4600)
  expect tab.texts(css(".sliders .inflow"))
    == ["Under the village, your cup catches 120 drops an hour and 320 mg a litre."]
}
