import test_tabs { css, open_blank_tab, open_tab, role }

with test_tabs

test "the example has figures, and leaves the family's own sheet empty" {
  tab = open_tab("/")
  tab.click("Look at an example")

  // The mattress releases $462, the coats $124 and the laptop $337.12.
  expect tab.texts(css(".claimable .figure")) == ["$923.12"]
  tab.click("Go to my own sheet")
  expect tab.texts(css(".figure")) == ["$0.00", "$0.00", "$0.00", "$0.00"]
}

test "the welcome shows only until a sheet is begun" {
  tab = open_tab("/")
  tab.click("Start my sheet")
  tab.reload()
  expect not tab.is_visible("Start my sheet")
}

test "a saved sheet that can't be read is reported" {
  tab = open_tab("/")
  tab.store(:unsent, "sheet", "damaged")
  expect tab.has_text(css(".notice"), "can't be read")
}

test "every screen fits a phone, where rows are cards that open a dialog" {
  tab = open_tab("/")
  tab.resize(360, 740)
  tab.click("Look at an example")
  for at in reverse 1..=4 {
    tab.click(css(".top [role=tab]:nth-child({at})"))
    expect not tab.overflows_horizontally(css("html"))
  }

  expect not tab.overflows_horizontally(css(".loss-cards"))
  expect tab.is_visible("$1,459.99 first, $840.00 later")
  tab.click("Details of Sectional sofa")
  tab.type("Price of one", "3000")
  tab.click("Done")
  expect tab.count(css("[role=grid]")) == 0 and tab.has_text(css(".loss-cards"), "$3,000.00")
}
