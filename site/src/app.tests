import test_tabs { css, open_tab }

with test_tabs

test "the clerk opens by asking for two hundred" {
  tab = open_tab("/")
  expect tab.texts(css(".speech h2"))
    == ["Here lie 25. Eight times that, please: pour me two hundred."]
  expect tab.texts(css(".speech p"))
    == ["Mind, you have longer grains, a tighter scatter and a larger square."]
}
