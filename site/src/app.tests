import test_tabs { css, open_tab }

test "every dish in the book has a picture" with test_tabs {
  expect open_tab("/").count(css("li .dish-picture")) == 29
}
