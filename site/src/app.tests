import test_tabs { css, open_tab }

test "the sea is gray" with test_tabs {
  sea = open_tab("/").color_at(css("canvas"), 640, 650)
  expect sea.a == 255 and sea.r == sea.b
}
