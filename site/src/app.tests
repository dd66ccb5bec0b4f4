import test_tabs { css, open_blank_tab, open_tab, role }

with test_tabs

test "the example has figures, and leaves the family's own sheet empty" {
  tab = open_tab("/")
  tab.click("Look at an example")

  // The mattress releases $462, the coats $124 and the laptop $337.12.
  expect tab.texts(css(".claimable .figure")) == ["$923.12"]
  tab.click("Go to my own sheet")
  expect tab.texts(css(".figure")) == ["$0.00", "$0.00", "$0.00", "$0.00"]
}

test "the welcome shows only until a sheet is begun" {
  tab = open_tab("/")
  tab.click("Start my sheet")
  tab.reload()
  expect not tab.is_visible("Start my sheet")
}

test "a saved sheet that can't be read is reported" {
  tab = open_tab("/")
  tab.store(:unsent, "sheet", "damaged")
  expect tab.has_text(css(".notice"), "can't be read")
}
