import test_tabs { css, open_tab }

with test_tabs

test "the map has the valley's three roads" { expect open_tab("/").count(css(".road")) == 3 }
