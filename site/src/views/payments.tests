import test_tabs { BrowserTab, css, open_tab, role }
import ../rules/samples { living_room, receive, with_two_receipts }
import ./helpers { enter, figures, go_to_screen, open_payments, screen_names, standing }

with test_tabs

fn record(tab: BrowserTab, sum: Str, on: Str = "2027-03-01", note: Str = "") {
  tab.click("Record a payment")
  tab.type("Sum", sum)
  tab.type("Paid on", on)
  tab.type("Note", note)
  tab.click("Save payment")
}

fn listed(tab: BrowserTab) -> List<Text> { tab.texts(css(".payments li :is(strong, small)")) }

fn so_far(tab: BrowserTab) -> List<Text> { tab.texts(css(".summary .so-far span")) }

test "payments come off what's waiting, show on every screen, and leave the estimate alone" {
  tab = open_payments(living_room())
  expect standing(tab) == ["$0.00", "$1,400.00", "$0.00", "$0.00"] and so_far(tab) == []
  record(tab, "$1,000")
  record(tab, "300", on: "2027-02-03", note: " Check 12 ")
  expect standing(tab) == ["$1,300.00", "$100.00", "$0.00", "$0.00"]
  expect listed(tab) == ["$300.00", "Feb 3, 2027 · Check 12", "$1,000.00", "Mar 1, 2027"]
  tab.reload()
  for screen in screen_names {
    go_to_screen(tab, screen)
    expect so_far(tab) == ["Received so far: $1,300.00", "Still owed: $100.00"]
    expect figures(tab)[..3] == ["$1,400.00", "$0.00", "$1,700.00"]
  }
}

test "what's still owed includes what hasn't been asked for, and waits for the list" {
  tab = open_payments(with_two_receipts(1300))
  expect standing(tab) == ["$1,300.00", "$100.00", "$450.00", "$0.00"]
  expect so_far(tab)[1] == "Still owed: $550.00"
  tab.click("The list has been sent")
  expect standing(tab) == ["$1,300.00", "$0.00", "$550.00", "$0.00"]
  expect so_far(tab)[1] == "Still owed: $550.00"
}

test "a payment of nothing, or from the future, is refused" {
  tab = open_payments(living_room())
  tab.click("Record a payment")
  expect tab.value("Paid on") == "2027-03-01"
  tab.click("Save payment")
  enter(tab, "Sum", "0")
  expect tab.texts(css("dialog [role=alert]")) == ["The sum has to be above zero."]
  enter(tab, "Sum", "-5")
  tab.type("Sum", "5")
  tab.type("Paid on", "2027-03-02")
  tab.click("Save payment")
  expect tab.texts(css("dialog [role=alert]")) == ["The day can't be after today."]
  tab.click("Cancel")
  expect listed(tab) == [] and tab.is_disabled("Undo")
}

test "a payment is corrected and removed, and each can be undone" {
  tab = open_payments(living_room())
  record(tab, "1000", on: "2027-02-03", note: "Advance")
  tab.click("Correct the payment of $1,000.00 on Feb 3, 2027")
  expect [tab.value("Sum"), tab.value("Paid on"), tab.value("Note")]
    == ["1000", "2027-02-03", "Advance"]
  enter(tab, "Sum", "0")
  tab.type("Paid on", "2027-02-04")
  enter(tab, "Sum", "2000")
  expect listed(tab) == ["$2,000.00", "Feb 4, 2027 · Advance"]
  expect standing(tab) == ["$2,000.00", "$0.00", "$0.00", "$600.00"]
  expect tab.is_visible("This may come off later payments")
    and so_far(tab)[1] == "Still owed: $0.00"
  tab.click("Remove the payment of $2,000.00 on Feb 4, 2027")
  expect listed(tab) == [] and so_far(tab) == []
  for received in ["$2,000.00", "$1,000.00", "$0.00"] {
    tab.click("Undo")
    expect standing(tab)[0] == received
  }
}

test "a double click records or removes just one payment" {
  var sheet = living_room()
  receive(edit sheet, 70)
  receive(edit sheet, 90)
  tab = open_payments(sheet)
  tab.double_click("Remove the payment of $70.00 on Feb 1, 2027")
  tab.click("Record a payment")
  tab.type("Sum", "5")
  tab.double_click("Save payment")
  expect standing(tab)[0] == "$95.00"
}

test "two tabs' payments both count, and one can't correct what the other has removed" {
  tab = open_payments(with_two_receipts(1000))
  other = open_tab("/")
  go_to_screen(other, "Payments")
  tab.click("Record a payment")
  record(other, "200")
  enter(tab, "Sum", "30")
  expect standing(other)[0] == "$1,230.00"
  tab.click("Correct the payment of $200.00 on Mar 1, 2027")
  other.click("Remove the payment of $200.00 on Mar 1, 2027")
  expect tab.count(role(:dialog)) == 0 and standing(tab)[0] == "$1,030.00"
  other.click("Undo")
  expect tab.count(role(:dialog)) == 0 and standing(tab)[0] == "$1,230.00"
}
