import test_tabs { css }
import ../rules/item { Item, Receipt }
import ../rules/receipts { add_receipt }
import ../rules/samples { easy_policy, sheet_of, small_house }
import ./helpers { column_texts, enter, figures, in_days, open_sheet }

with test_tabs

test "a receipt's worth shows as it's typed, and is what the estimate then gains" {
  tab = open_sheet(small_house())
  tab.click("Receipts for Chair")
  tab.type("How many it's for", "2")
  tab.type("Total spent", "$170")
  expect tab.texts(css(".outcome strong")) == ["You could claim $50.00 more."]
  tab.double_click("Add receipt")
  expect tab.is_visible("Receipt added. You could claim $50.00 more.")
  expect figures(tab) == ["$2,060.00", "$50.00", "$460.00", "$3,030.00"]
  expect tab.attribute(css(".summary .bar .claimable"), "style") == "width: 0.9%;"
  expect tab.texts(css(".receipts")) == ["2 of 6", "Receipt"]
  tab.click("Receipts for Chair")
  expect tab.texts(css(".row-figures dd")) == ["$600.00", "$360.00", "$289.68", "$50.00", "$160.00"]
  expect tab.value("How many it's for") == "" and tab.attribute("How many it's for", "max") == "4"
  tab.click("Remove the receipt for $170.00")
  tab.click("Close")
  expect figures(tab) == ["$2,060.00", "$0.00", "$540.00", "$3,000.00"]
}

test "how many a receipt is for has to be typed, unless just one thing is left" {
  tab = open_sheet(small_house())
  tab.click("Receipts for Chair")
  enter(tab, "Total spent", "100")
  expect tab.value("How many it's for") == "" and tab.has_text(css(".outcome"), "how many it's for")
  expect figures(tab)[1..3] == ["$0.00", "$540.00"]
  enter(tab, "How many it's for", "1")
  expect figures(tab)[1] == "$40.00"
  tab.click("Receipts for Chair")
  tab.type("Total spent", "400")
  enter(tab, "How many it's for", "4")
  tab.click("Receipts for Chair")
  expect tab.value("How many it's for") == "1"
}

test "a receipt stops at its category's limit, and isn't copied with its row" {
  tab = open_sheet(small_house())
  tab.click("Receipts for Laptop")
  tab.type("Total spent", "2000")
  expect tab.has_text(css(".outcome"), "A limit in your policy stops the rest.")
  tab.press("enter")
  expect column_texts(tab, "claimable") == ["$0.00", "$300.00"]
  tab.click("Copy Laptop")
  expect tab.texts(css(".receipts")) == ["Receipt", "1 of 1", "Receipt"]
}

test "a receipt that's blank, for too many, or from the future isn't added" {
  tab = open_sheet(small_house())
  tab.click("Receipts for Chair")
  tab.click("Add receipt")
  tab.type("Total spent", "600")
  enter(tab, "How many it's for", "7")
  tab.type("How many it's for", "6")
  tab.type("Bought on", "{in_days(2)}")
  tab.click("Add receipt")
  tab.click("Close")
  expect tab.is_disabled("Undo")
}

test "a row's dialog shows its share after the limit, and not all that was withheld" {
  tab = open_sheet(small_house())
  tab.click("Receipts for Laptop")
  expect tab.texts(css(".row-figures dd"))[3..] == ["$0.00", "$300.00"]
  enter(tab, "Total spent", "2000")
  tab.click("Receipts for Laptop")
  expect tab.texts(css(".row-figures dd"))[3..] == ["$300.00", "$0.00"]
}

test "a receipt keeps its date and store, and is marked if that date doesn't count" {
  var sheet = small_house()
  sheet.policy.replace_by = in_days(-2)
  tab = open_sheet(sheet)
  for (days, gain, why) in [
    (-60, "$0.00", "It's dated before the fire"),
    (-2, "$40.00", "That's all that was withheld"),
    (-1, "$0.00", "It's dated after the deadline"),
  ] {
    tab.click("Receipts for Chair")
    tab.type("Total spent", "100")
    tab.type("How many it's for", "1")
    tab.type("Bought on", "{in_days(days)}")
    tab.type("Store", " Oakline ")
    expect tab.has_text(css(".outcome"), "You could claim {gain} more.")
      and tab.has_text(css(".outcome"), why)
    tab.click("Add receipt")
  }

  tab.click("Receipts for Chair")
  expect tab.texts(css("dialog li small"))
    == ["Dec 31, 2026 · Oakline", "Feb 27, 2027 · Oakline", "Feb 28, 2027 · Oakline"]
  expect tab.texts(css("dialog li .missing")) == ["Before the fire", "After the deadline"]
  expect figures(tab)[1] == "$40.00"
}

test "a double click removes just one receipt" {
  var sheet = small_house()
  add_receipt(edit sheet, 1, Receipt { date: in_days(-1), amount: 70 })
  add_receipt(edit sheet, 1, Receipt { date: in_days(-1), amount: 90 })
  tab = open_sheet(sheet)
  tab.click("Receipts for Chair")

  // In a tall window the dialog would move as it shrank, and the second click would miss anyway.
  tab.resize(1000, 400)
  tab.double_click("Remove the receipt for $70.00")
  expect figures(tab)[1] == "$30.00"
}

test "a receipt from before the fire leaves its thing still to be replaced" {
  var sheet = small_house()
  add_receipt(edit sheet, 2, Receipt { date: in_days(-700), amount: 1800 })
  tab = open_sheet(sheet)
  expect figures(tab)[2] == "$540.00" and tab.texts(css(".receipts")) == ["Receipt", "Receipt"]
  tab.click("Receipts for Laptop")
  enter(tab, "Total spent", "2000")
  expect figures(tab)[1] == "$300.00" and tab.texts(css(".receipts")) == ["Receipt", "1 of 1"]
}

test "three stools are each worth whole cents, unless they share the adjuster's value" {
  is_valued = each(false, true)
  stools = Item { name: "Stool", category: "Furniture", quantity: 3, age: 5, price: 33.33 }
  tab = open_sheet(sheet_of(easy_policy, [
    if is_valued { Item { ..stools, agreed_value: 50 } } else { stools },
  ]))

  expect figures(tab)[0] == if is_valued { "$50.00" } else { "$50.01" }
  var claimable = List<Text>()
  for _ in 0..3 {
    tab.click("Receipts for Stool")
    tab.type("How many it's for", "1")
    enter(tab, "Total spent", "33.33")
    claimable.push(figures(tab)[1])
  }

  expect claimable
    == if is_valued { ["$16.66", "$33.33", "$49.99"] } else { ["$16.66", "$33.32", "$49.98"] }
}
