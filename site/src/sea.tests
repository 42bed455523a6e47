import test_tabs { css, open_tab, wait }

test "the frame stands on the sand, at any size of window" with test_tabs {
  tab = open_tab("/")
  for (width, height) in [(1400, 900), (390, 800)] {
    tab.resize(width, height)
    wait(100ms)
    frame = tab.bounding_box(css("#frame"))
    feet = frame.y + frame.height
    expect tab.color_at(css("#seabed"), 5.0, feet - 10.0).r > 50
    expect tab.color_at(css("#seabed"), 5.0, feet - 70.0).r < 30
  }
}
