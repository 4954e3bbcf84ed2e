import test_tabs { css, open_tab }
import ../helpers { drawn_length, go_to_year }

with test_tabs

test "each century leaves a layer in its land's color, and a drought leaves a line" {
  tab = open_tab("/")
  go_to_year(tab, 1001)
  tab.click("Start a drought")
  go_to_year(tab, 1501)
  counts =
    ["heath", "birches", "forest"].map(it => tab.count(css(".stalagmite .land-{it}:not(.dry)")))
  expect counts == [3, 4, 7]
  expect drawn_length(tab, ".stalagmite .layer.dry").is_near(13.44, 0.05)
  expect drawn_length(tab, ".stalactite .layer.dry").is_near(9.72, 0.05)
  expect tab.texts(css(".milestone text")) == ["1,000 yr"]
  expect tab.attribute(css(".milestone"), "transform")?.starts_with("translate(0 354.47") == true
  go_to_year(tab, 1)
  expect tab.count(css(".layer")) == 0
}

test "the small print admits that thin bands are merged" {
  liberties = css(".small-print section:last-child")
  tab = open_tab("/")
  expect tab.has_text(liberties, "Liberties taken")
  expect tab.has_text(liberties, "The cutaway merges bands that are too thin to see.")
  expect tab.has_text(liberties, "The reader can reach them all.")
}
