import test_tabs { css, open_tab }

test "every target is shown" with test_tabs { expect open_tab("/").count(css("canvas")) == 16 }
