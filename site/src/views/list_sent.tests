import test_tabs { css }
import ../rules/samples { small_house }
import ./helpers { enter, go_to_screen, open_sheet }

with test_tabs

test "the day that the list was sent is kept, and can be corrected to any day but a later one" {
  tab = open_sheet(small_house())
  go_to_screen(tab, "Policy")
  expect not tab.is_visible("List sent on")
  tab.click("The list has been sent")
  expect tab.value("List sent on") == "2027-03-01"
  enter(tab, "List sent on", "2027-02-20")
  expect tab.count(css(".paper [role=alert]")) == 0
  enter(tab, "List sent on", "2027-03-02")
  expect tab.texts(css(".paper [role=alert]")) == ["The day can't be after today."]
  tab.reload()
  go_to_screen(tab, "Policy")
  expect tab.value("List sent on") == "2027-02-20"
  enter(tab, "List sent on", "")
  expect tab.is_visible("With no day, it counts as sent long ago.")
}

test "a list that's marked again, or from To do, is dated today" {
  tab = open_sheet(small_house())
  go_to_screen(tab, "Policy")
  tab.click("The list has been sent")
  enter(tab, "List sent on", "2027-02-20")
  tab.click("The list has been sent")
  go_to_screen(tab, "To do")
  tab.click("Mark as sent: Your list is due in 10 days")
  go_to_screen(tab, "Policy")
  expect tab.value("List sent on") == "2027-03-01"
}
