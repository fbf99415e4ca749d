import test_tabs { css, open_tab }

with test_tabs

test "the page opens on a picture that's made of bubbles" {
  expect open_tab("/").count(css("circle")) == 800
}
