import test_tabs { BrowserTab, css, open_blank_tab, open_tab, wait }
import ../rules/item { Item, Quantity, Receipt }
import ../rules/policy { Dollars }
import ../rules/samples {
  capped_policy, chairs_id, day, easy_policy, furniture, living_room, overdue_with, receive, ring,
  sheet_of, small_house, television, television_id, with_two_receipts,
}
import ../rules/sheet { Sheet }
import ./helpers {
  enter, figures, go_to_screen, in_days, open_file, open_sheet, standing, store_sheet,
}

with test_tabs

fn open_to_do(sheet: Sheet) -> BrowserTab {
  tab = open_sheet(sheet)
  tab.click("See what to do")
  tab
}

fn house_with_piano() -> Sheet {
  var sheet = small_house()
  sheet.add(Item { room: "Kitchen", name: "Piano", category: "Furniture", price: 1000 })
  sheet
}

test "the list is ranked by money, and shrinks as it's dealt with" {
  tab = open_to_do(house_with_piano())
  expect tab.texts(css(".risk strong")) == [
    "Your list is due in 10 days",
    "Piano has no age",
    "Time to replace things ends in 121 days",
  ]
  expect tab.texts(css(".stake b")) == ["$3,600.00", "$800.00", "$1,340.00"]
  expect tab.texts(css(".top .missing")) == ["2"]
  tab.click("Mark as sent: Your list is due in 10 days")
  tab.click("Fill it in: Piano has no age")
  expect tab.is_focused("Age in years")
  tab.type("Age in years", "0")
  tab.click("Done")
  expect figures(tab)[0] == "$3,060.00" and tab.texts(css(".stake b")) == ["$540.00"]
}

test "the grid's reminder has the largest stake, and a missing term leads to its field" {
  var sheet = small_house()
  sheet.policy.overall_limit = none
  tab = open_sheet(sheet)
  expect tab.texts(css(".reminder > span")) == ["Your list is due in 10 days: $2,600.00 at stake"]
  tab.click("See what to do")
  tab.click("Enter it: Enter your overall limit")
  expect tab.is_focused("Overall limit")
}

test "things to replace are listed by what they'd recover" {
  tab = open_to_do(house_with_piano())
  expect tab.texts(css("#to-replace li span"))
    == ["Piano", "$800.00", "Laptop", "$300.00", "Chair", "$240.00"]
  tab.click("Receipts for Laptop")
  enter(tab, "Total spent", "2000")
  expect tab.texts(css("#to-replace .number")) == ["$800.00", "$240.00"]
}

test "a deadline passes while the page is open" {
  set_time_limit(120s)
  var sheet = small_house()
  sheet.policy.replace_by = in_days(0)
  tab = open_to_do(sheet)
  expect tab.is_visible("Time to replace things ends today") and figures(tab)[2] == "$540.00"
  wait(24h + 1m)
  expect tab.is_visible("Time to replace things ended yesterday") and figures(tab)[2] == "$0.00"
}

test "every incomplete row can be reached in a long list" {
  var sheet = house_with_piano()
  for number in 0..20 { sheet.add(Item { room: "Kitchen", name: "Box {number}" }) }

  tab = open_to_do(sheet)
  tab.click("Show more (14 left)")
  expect tab.texts(css(".risk strong")).count(title => title.starts_with("Box")) == 20
}

test "each entry says what kind of sum its stake is, and why" {
  var sheet = house_with_piano()
  sheet.add(Item { room: "Bedroom", name: "Stool", category: "Furniture", age: 5 })
  tab = open_to_do(sheet)
  expect tab.texts(css(".stake b")) == ["$3,600.00", "$1,000.00", "$800.00", "$1,340.00"]
  expect tab.texts(css(".stake small"))
    == ["at stake", "more, at a guess", "more, at most", "at stake"]
  expect tab.texts(css(".risk div small")) == [
    "The deadline is Mar 11, 2027. If you need longer, ask for that in writing.",
    "Bedroom · It isn't counted yet. This guess goes by your other prices.",
    "Kitchen · For now it's counted as if it were very old.",
    "Money withheld on 3 rows lapses after Jun 30, 2027.",
  ]
}

test "a deadline isn't missed until the day after, and a lapsed one leads to its field" {
  var sheet = small_house()
  (sheet.policy.list_due, sheet.policy.replace_by) = (in_days(0), in_days(-3))
  tab = open_to_do(sheet)
  expect tab.texts(css(".risk strong"))
    == ["Your list is due today", "Time to replace things ended 3 days ago"]
  expect tab.texts(css(".stake b")) == ["$2,060.00", "$540.00"]
  tab.click("Change the date: Time to replace things ended 3 days ago")
  expect tab.is_focused("Replace things by")
  enter(tab, "Send the list by", "{in_days(-1)}")
  go_to_screen(tab, "Belongings")
  expect tab.texts(css(".reminder strong")) == ["Your list was due yesterday"]
}

test "a deadline goes by the family's own clock" {
  var sheet = small_house()
  sheet.policy.replace_by = in_days(-1)

  // Tests begin at 9 in the morning in London, when it's still the day before in Honolulu.
  tab = open_blank_tab()
  tab.set_time_zone("Pacific/Honolulu")
  tab.visit("/")
  store_sheet(tab, sheet)
  expect figures(tab)[2] == "$540.00"
}

test "things to replace are ranked after their limits, and all can be reached" {
  var sheet = small_house()
  for _ in 0..7 {
    sheet.add(Item { room: "Kitchen", name: "Bench", category: "Furniture", price: 500 })
  }

  // The laptop has $800 withheld, which is twice a bench's, but its limit leaves less.
  tab = open_to_do(sheet)
  tab.click(css("#to-replace > button", text: "Show more (1 left)"))
  expect tab.texts(css("#to-replace .number"))[6..] == ["$400.00", "$300.00", "$240.00"]
}

test "a deadline's stake is what lapses when it passes, though the deductible is shared" {
  set_time_limit(120s)
  bench = Item { name: "Bench", category: "Furniture", age: 8, price: 1000 }
  var sheet = sheet_of(capped_policy, [bench, Item { ..bench, extended_to: in_days(30) }])
  sheet.policy.deductible = 1000
  (sheet.policy.is_list_sent, sheet.policy.replace_by) = (true, in_days(0))

  // Each bench is worth $200 and has $800 withheld, and $600 of the deductible is still to be met.
  tab = open_to_do(sheet)
  expect figures(tab)[2] == "$1,000.00"
  expect tab.texts(css(".stake")) == ["$800.00 at stake", "$200.00 at stake"]
  wait(24h + 1m)
  expect figures(tab)[2] == "$200.00"
  expect tab.texts(css(".stake")) == ["$800.00 has lapsed", "$200.00 at stake"]
}

test "a blank that leaves a row out ranks above one that only brings money forward" {
  tab = open_to_do(sheet_of(easy_policy, furniture))
  expect tab.texts(css(".risk strong"))[..3]
    == ["Chase your insurer", "Dresser has no price", "Desk has no age"]
  expect tab.texts(css(".stake b"))[..3] == ["$1,240.00", "$1,000.00", "$320.00"]
  expect figures(tab)[..3] == ["$1,240.00", "$0.00", "$1,360.00"]
  expect tab.has_text(css(".to-do"), "the first payment, or to all the payments together")
}

// The sofa has no price, and the middle one of the others is $100.
fn sofa_valued(agreed_value: Dollars?, quantity: Quantity = 1) -> Sheet {
  var sheet = living_room()
  sheet.update(Item { ..sheet.items[1], price: none, agreed_value, quantity })
  sheet
}

fn sofa_entry(tab: BrowserTab, sheet: Sheet) -> List<Text> {
  store_sheet(tab, sheet)
  at = tab.texts(css(".risk strong")).find("Sofa has no price") else panic("it's listed")
  [copy tab.texts(css(".stake"))[at], copy tab.texts(css(".risk div small"))[at]]
}

test "a row with the adjuster's value and no price is guessed to cost at least that" {
  by_value = "Living room · It isn't counted yet. This guess goes by the adjuster's value"
  by_prices = "Living room · It isn't counted yet. This guess goes by your other prices."
  tab = open_to_do(living_room())
  var sheet = sofa_valued(1500)
  expect sofa_entry(tab, sheet) == ["$1,500.00 more, at a guess", "{by_value}, at $1,500.00 each."]
  expect figures(tab)[0] == "$400.00"
  expect sofa_entry(tab, sofa_valued(1500, quantity: 7))
    == ["$1,500.03 more, at a guess", "{by_value}, at $214.29 each."]
  sheet.policy.categories[0].limit = 1000
  expect sofa_entry(tab, sheet)[0] == "$700.00 more, at a guess"
  sheet = sofa_valued(1500)
  sheet.remove([television_id, chairs_id])
  expect sofa_entry(tab, sheet) == ["$1,000.00 more, at a guess", "{by_value}, at $1,500.00 each."]
  expect sofa_entry(tab, sofa_valued(100))[1] == "{by_value}, at $100.00 each."
  expect sofa_entry(tab, sofa_valued(50)) == ["$100.00 more, at a guess", by_prices]
  expect sofa_entry(tab, sofa_valued(none)) == ["$100.00 more, at a guess", by_prices]
}

test "lapsed money isn't dated from a deadline that cost nothing" {
  tab = open_to_do(overdue_with(Item { ..ring, age: 5, price: 500 }))
  expect tab.texts(css(".risk strong"))
    == ["Chase your insurer", "Time to replace things ended yesterday"]
  expect tab.texts(css(".stake")) == ["$1,100.00 still waiting", "$400.00 has lapsed"]
  sofa = Item { name: "Sofa", category: "Furniture", age: 5, price: 1000 }
  store_sheet(tab, overdue_with(sofa))
  expect tab.texts(css(".risk strong"))
    == ["Chase your insurer", "Time to replace things ended 90 days ago"]
  expect tab.texts(css(".stake")) == ["$1,100.00 still waiting", "$900.00 has lapsed"]
}

test "a blank day of the fire is asked for, since it lets an old receipt count" {
  original = Receipt { date: day("2024-05-01"), amount: 1000 }
  var sheet = sheet_of(easy_policy, [Item { ..television, receipts: [original] }])
  sheet.policy.fire_date = none
  receive(edit sheet, 600)
  tab = open_sheet(sheet)
  expect tab.texts(css(".reminder > span")) == ["Enter the day of the fire: $400.00 depends on it"]
  tab.click("See what to do")
  expect tab.texts(css(".stake")) == ["$400.00 depends on it", "$400.00 not yet asked for"]
  expect tab.texts(css(".risk div small")) == [
    "Until you do, a receipt of any age counts.",
    "Your insurer won't pay for what you've replaced until you ask.",
  ]
  tab.click("Enter it: Enter the day of the fire")
  expect tab.is_focused("Day of the fire")
  enter(tab, "Day of the fire", "2026-06-01")
  expect figures(tab)[1..3] == ["$0.00", "$400.00"]
  go_to_screen(tab, "To do")
  expect tab.texts(css(".risk strong")) == ["Time to replace things ends in 184 days"]
}

// Each pressing entry's title and stake.
fn entries(tab: BrowserTab) -> List<Text> {
  go_to_screen(tab, "To do")
  tab.texts(css(".to-do ol:first-of-type .risk :is(.stake b, strong)"))
}

test "receipts to send and money to chase lead to Payments, and go once they're dealt with" {
  tab = open_sheet(with_two_receipts(1300))
  expect entries(tab) == ["$450.00", "Send your receipts", "$100.00", "Chase your insurer"]
  tab.click("Ask for it: Send your receipts")
  expect tab.is_focused("Prepare a request")
  tab.click("Prepare a request")
  tab.click("Mark as sent")
  expect entries(tab) == ["$100.00", "Chase your insurer"]
  tab.click("See payments: Chase your insurer")
  tab.click("Record a payment")
  enter(tab, "Sum", "100")
  expect standing(tab)[1] == "$450.00" and entries(tab) == []
}

test "a backup from before payments were recorded has nothing received and no receipt sent" {
  backup = """
    \{"policy":\{"family":"","claim_number":"","deductible":500.00,"overall_limit":50000.00,
    "pays_replacement":true,"max_wear":80,"categories":[\{"name":"Furniture","yearly_wear":10},
    \{"name":"Electronics","yearly_wear":20}],"fire_date":"2026-06-01","is_list_sent":true,
    "replace_by":"2027-09-01"},"rooms":["Den"],"items":[
    \{"id":1,"room":"Den","name":"Television","category":"Electronics","quantity":1,"age":2.0,
    "price":1000.00,"receipts":[\{"date":"2027-01-20","amount":1000.00,"quantity":1,"store":""}]},
    \{"id":2,"room":"Den","name":"Sofa","category":"Furniture","quantity":1,"age":5.0,
    "price":2000.00,"receipts":[]},
    \{"id":3,"room":"Den","name":"Chair","category":"Furniture","quantity":6,"age":5.0,
    "price":100.00,"receipts":[\{"date":"2027-01-20","amount":100.00,"quantity":1,"store":""}]}
    ],"next_id":4}
    """

  tab = open_tab("/")
  if each(false, true) { open_file(tab, backup) } else { tab.store(:unsent, "sheet", backup) }
  expect entries(tab) == ["$1,400.00", "Chase your insurer", "$450.00", "Send your receipts"]
  go_to_screen(tab, "Payments")
  expect standing(tab) == ["$0.00", "$1,400.00", "$450.00", "$0.00"]
}

test "the example family has receipts to send once their list is, and nothing to chase yet" {
  tab = open_tab("/")
  tab.click("Look at an example")
  expect not entries(tab).has("Send your receipts")
  tab.click("Mark as sent: Your list is due in 12 days")
  listed = entries(tab)
  expect listed.find("Send your receipts") is some(at) and listed[at - 1] == "$923.12"
  expect not listed.has("Chase your insurer")
}
