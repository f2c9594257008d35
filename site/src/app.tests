import test_tabs { css, open_tab }

with test_tabs

test "the first visit opens on a picture" {
  tab = open_tab("/")
  expect tab.name_of(css("#board")) == "The beading board, with 12 strands"
}
