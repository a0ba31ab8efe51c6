import test_tabs { css, open_tab }

test "the ball is painted in both papers" with test_tabs {
  tab = open_tab("/")
  (above, below) =
    (tab.color_at(css("canvas"), 280.0, 180.0), tab.color_at(css("canvas"), 355.0, 380.0))
  expect above.r > above.b + 60 and below.b > below.r + 40
  expect tab.color_at(css("canvas"), 5.0, 5.0).a == 0
}
