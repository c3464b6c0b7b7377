import test_tabs { css, open_tab, wait }

test "the page paints a sea under an evening sky" with test_tabs {
  tab = open_tab("/")
  tab.resize(1280, 800)
  wait(100ms)
  (sky, sea) = (tab.color_at(css("canvas"), 640.0, 2.0), tab.color_at(css("canvas"), 640.0, 500.0))
  expect sky.b > sky.g and sky.b < 90
  expect sea.g > sea.r + 50
}
