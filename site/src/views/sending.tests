import json
import test_tabs { BrowserTab, css, open_tab, role }
import ../rules/item { Item, Receipt }
import ../rules/receipts { add_receipt }
import ../rules/samples { buy, chairs_id, living_room, send, sofa_id, today, with_two_receipts }
import ./helpers {
  clear_it_all, download_backup, edit_cell, enter, figures, go_to_screen, open_payments, restore,
  standing,
}

with test_tabs

const both_receipts: List<Text> = [
  "Television|Living room|1|Jan 20, 2027||$1,000.00",
  "Chair|Living room|1|Jan 20, 2027||$100.00",
]

fn enclosed(tab: BrowserTab) -> List<Text> {
  tab.texts(css("dialog td")).chunks(6).list().map(cells => cells.join("|"))
}

fn asked(tab: BrowserTab) -> List<Text> { tab.texts(css(".asking strong")) }

fn has_nothing_to_send(tab: BrowserTab) -> Bool {
  tab.has_text(css(".to-send"), "There's nothing to send") and tab.is_disabled("Prepare a request")
}

test "a request prints with the names and each receipt's details, which changes nothing" {
  var sheet = with_two_receipts(1400)
  (sheet.policy.family, sheet.policy.claim_number) = ("The Lees", "A-7")
  add_receipt(edit sheet, chairs_id, Receipt {
    date: today,
    amount: 170,
    quantity: 2,
    store: "Oakline",
  })

  tab = open_payments(sheet)
  tab.click("Prepare a request")
  expect tab.is_visible("Mark as sent") and tab.is_visible("Where you stand")
  tab.click("Print or save as PDF")
  tab.set_printing(true)
  expect not tab.is_visible("Mark as sent") and not tab.is_visible("Where you stand")
  expect tab.texts(css(".facts span")) == ["The Lees", "Claim A-7"]
  expect tab.has_text(css(".asking"), "We ask for $520.00, by our estimate.")
  expect enclosed(tab) == both_receipts + ["Chair|Living room|2|Mar 1, 2027|Oakline|$170.00"]
  tab.set_printing(false)
  tab.click("Close")
  expect tab.stored(:unsent, "sheet") == json.encode(sheet) and tab.is_disabled("Undo")
}

test "sent receipts show their day, and a twin that's added later is sent or removed alone" {
  tab = open_payments(with_two_receipts(1400))
  expect standing(tab) == ["$1,400.00", "$0.00", "$450.00", "$0.00"]
  tab.click("Prepare a request")
  expect enclosed(tab) == both_receipts and asked(tab) == ["$450.00"]
  tab.click("Mark as sent")
  expect standing(tab) == ["$1,400.00", "$450.00", "$0.00", "$0.00"] and has_nothing_to_send(tab)
  expect tab.texts(css(".sending li small")) == ["Sent Mar 1, 2027 · 2 receipts"]

  go_to_screen(tab, "Belongings")
  tab.click("Receipts for Chair")
  tab.type("How many it's for", "1")
  tab.type("Bought on", "2027-01-20")
  enter(tab, "Total spent", "100")
  go_to_screen(tab, "Payments")
  tab.click("Prepare a request")
  expect enclosed(tab) == both_receipts[1..] and asked(tab) == ["$50.00"]
  tab.click("Close")

  go_to_screen(tab, "Belongings")
  tab.click("Receipts for Chair")
  expect tab.count(css("dialog li")) == 2 and tab.texts(css(".sent")) == ["Sent Mar 1, 2027"]
  tab.click(css("dialog li:not(:has(.sent)) button"))
  expect tab.count(css("dialog li")) == 1 and tab.texts(css(".sent")) == ["Sent Mar 1, 2027"]
  tab.click("Close")
  go_to_screen(tab, "Payments")
  expect has_nothing_to_send(tab)
}

test "a request for nothing can be sent, on any day but a later one, and undone" {
  tab = open_payments(with_two_receipts(2000))
  tab.click("Prepare a request")
  expect asked(tab) == ["$0.00"] and tab.value("Sent on") == "2027-03-01"
  tab.type("Sent on", "2027-03-02")
  tab.click("Mark as sent")
  expect tab.texts(css("dialog [role=alert]")) == ["The day can't be after today."]
  tab.type("Sent on", "2027-01-30")
  tab.double_click("Mark as sent")
  expect tab.texts(css(".sending li small")) == ["Sent Jan 30, 2027 · 2 receipts"]
  tab.click("Undo")
  expect tab.count(role(:dialog)) == 0 and tab.is_visible("You have 2 receipts to send.")
}

test "a kept request outlasts its row and a backup, until it's taken back" {
  set_time_limit(120s)
  var sheet = with_two_receipts(1400)
  send(edit sheet)
  tab = open_payments(sheet)
  go_to_screen(tab, "Belongings")
  tab.click("Details of Television")
  tab.click("Delete row")
  go_to_screen(tab, "Payments")
  expect figures(tab)[..2] == ["$800.00", "$50.00"]
  expect standing(tab) == ["$1,400.00", "$0.00", "$0.00", "$550.00"]
  tab.click("Reprint the request for $450.00 sent on Mar 1, 2027")
  expect enclosed(tab) == both_receipts and asked(tab) == ["$450.00"]
  expect tab.texts(css(".facts span")) == ["Sent on Mar 1, 2027"]
  tab.click("Close")

  tab.click("Undo")
  backup = download_backup(tab)
  clear_it_all(tab)
  expect standing(tab) == ["$0.00", "$0.00", "$0.00", "$0.00"]
  restore(tab, backup)
  expect standing(tab) == ["$1,400.00", "$450.00", "$0.00", "$0.00"]
  tab.click("Take back the request for $450.00 sent on Mar 1, 2027")
  expect standing(tab) == ["$1,400.00", "$0.00", "$450.00", "$0.00"]
  expect tab.count(css(".sending li")) == 0
  tab.click("Undo")
  expect standing(tab)[1] == "$450.00"
}

test "money that a sent receipt releases later is waiting, and no request asks for it" {
  var sheet = living_room()
  add_receipt(edit sheet, sofa_id, Receipt { date: today, amount: 2400 })
  tab = open_payments(sheet)
  tab.click("Prepare a request")
  expect asked(tab) == ["$1,000.00"]
  tab.click("Mark as sent")
  tab.click("Record a payment")
  enter(tab, "Sum", "2400")
  go_to_screen(tab, "Belongings")
  edit_cell(tab, "$2,000.00", "2400")
  go_to_screen(tab, "Payments")
  expect figures(tab)[..2] == ["$1,600.00", "$1,200.00"]
  expect standing(tab) == ["$2,400.00", "$400.00", "$0.00", "$0.00"] and has_nothing_to_send(tab)
}

test "two tabs that have one request open can't both send it" {
  tab = open_payments(with_two_receipts(1400))
  other = open_tab("/")
  go_to_screen(other, "Payments")
  tab.click("Prepare a request")
  other.click("Prepare a request")
  other.click("Mark as sent")
  expect tab.count(role(:dialog)) == 0 and has_nothing_to_send(tab)
  expect tab.count(css(".sending li")) == 1
  other.click("Undo")
  expect tab.count(role(:dialog)) == 0 and not has_nothing_to_send(tab)
}

test "a long request prints in full, and can be marked as sent" {
  var sheet = living_room()
  for _ in 0..150 {
    buy(edit sheet, sheet.add(Item { room: "Kitchen", name: "Box", price: 5 }))
  }

  tab = open_payments(sheet)
  tab.click("Prepare a request")
  tab.set_printing(true)
  expect enclosed(tab).size == 150
  tab.set_printing(false)
  tab.click("Mark as sent")
  expect tab.texts(css(".sending li small")) == ["Sent Mar 1, 2027 · 150 receipts"]
}

test "the example family has had an advance, and can ask for more once their list is sent" {
  tab = open_tab("/")
  tab.resize(360, 740)
  tab.click("Look at an example")
  go_to_screen(tab, "Payments")
  expect standing(tab) == ["$5,000.00", "$0.00", "$10,521.51", "$0.00"]
  expect tab.is_disabled("Prepare a request")
  tab.click("The list has been sent")
  expect standing(tab) == ["$5,000.00", "$9,598.39", "$923.12", "$0.00"]
  tab.click("Prepare a request")
  expect tab.count(css("dialog tbody tr")) == 3 and asked(tab) == ["$923.12"]
  expect not tab.overflows_horizontally(css("dialog"))
  expect not tab.overflows_horizontally(css("dialog :has(> table)"))
  tab.click("Mark as sent")
  expect standing(tab)[1] == "$10,521.51" and not tab.overflows_horizontally(css("html"))
}
