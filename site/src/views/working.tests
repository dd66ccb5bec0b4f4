import test_tabs { css }
import ../rules/item { Item }
import ../rules/samples { small_house }
import ../rules/sheet { Sheet }
import ./helpers { go_to_screen, open_sheet }

with test_tabs

test "each step from the cost to the payment is shown and drawn" {
  var sheet = small_house()
  sheet.policy.overall_limit = 2500
  sheet.add(Item { room: "Kitchen", name: "Vase", price: 400 })
  tab = open_sheet(sheet)
  go_to_screen(tab, "Estimate")
  expect tab.texts(css(".first_payment .number")).join(" ")
    == "$6,000.00 − $400.00 − $1,040.00 − $2,000.00 − $500.00 − $0.00 $2,060.00"
  expect tab.texts(css(".all_payments .number")).join(" ")
    == "$6,000.00 − $400.00 − $0.00 − $2,500.00 − $500.00 − $100.00 $2,500.00"
  expect tab.texts(css(".first_payment dt"))[1..6] == [
    "Rows with no category yet",
    "Wear",
    "Over category limits",
    "Deductible",
    "Over the overall limit",
  ]
  expect tab.is_visible("Includes $400.00 with no category yet")
  limits = ".first_payment dl > :nth-child(4)"
  expect tab.attribute(css("{limits} .gap"), "style") == "width: 42.7%;"
  expect tab.attribute(css("{limits} .cut"), "style") == "width: 33.3%;"
}

test "each category says how it stands against its limit" {
  tab = open_sheet(small_house())
  go_to_screen(tab, "Estimate")
  expect tab.texts(css("li .end"))
    == ["$804.69 of $3,000.00", "$1,265.63 of $2,000.00", "$529.68 of $600.00"]
  expect tab.texts(css("li small"))
    == ["$2,000.00 over its $1,000.00 limit", "$500.00 over its $1,500.00 limit"]
  expect tab.attribute(css("li:nth-child(2) .recoverable"), "style") == "width: 15%;"
}

test "an empty sheet has nothing to take off" {
  tab = open_sheet(Sheet())
  go_to_screen(tab, "Estimate")
  expect tab.texts(css(".total .number")) == ["$0.00", "$0.00"]
}
