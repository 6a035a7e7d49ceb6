import test_tabs { css, open_tab }

with test_tabs

test "the first screen shows a sample's shell" {
  tab = open_tab("/")
  expect tab.attribute(css(".heart .chamber"), "aria-label")?.starts_with("Start: 202 games")
    == true
}
