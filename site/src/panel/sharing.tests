import test_tabs { css, open_tab }

with test_tabs

test "each rate's share of the discount is written and drawn to scale" {
  tab = open_tab("/")
  tab.type("Overall discount", "25%")
  expect tab.texts(css(".sharing li")) == [
    "19% added −1,394.00 of 5,576.00",
    "7% included −230.05 of 920.20",
    "0% added nothing to discount",
  ]

  scale = tab.bounding_boxes(css(".bar"))[0].width / 5756.0
  drawn = tab.bounding_boxes(css(".bar i"))
  amounts = [4182.0, 1394.0, 180.0, 690.15, 230.05, 116.8, 290.0]
  expect drawn.size == amounts.size
  for i, amount in amounts { expect (drawn[i].width - amount * scale).abs() < 0.5 }

  tab.type("Overall discount", "")
  expect tab.count(css(".sharing")) == 0
}
