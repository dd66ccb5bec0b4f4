import ./generators { Draw, GeneratedRow, items_from }
import ./estimate { estimate }
import ./item { Item, Receipt, Years }
import ./model { last_day, plain_paid }
import ./policy { Category, Dollars, Usd }
import ./samples {
  buy, capped_policy, chairs, chairs_id, day, easy_policy, furniture, laptop, living_room,
  overdue_with, receive, ring, send, sheet_of, sofa_id, television, today, with_two_receipts,
}

fn ranked(sheet: Sheet, on: Date = today) -> List<Text> {
  risks_of(sheet, estimate(sheet.items, sheet.policy, on), on).map(risk => {
    what = match risk.concern {
      :send_list(_) => "send"
      :replace(_, rows) => "replace {rows}"
      :lapsed(_) => "lapsed"
      :send_receipts => "receipts"
      :chase => "chase"
      :missing_term(term) => "{term.name}"
      :incomplete(item, _, _) => item.name
    }

    "{what} ${risk.stake / 100}"
  })
}

test "stakes are ranked after limits, and a distant deadline waits until it's near" {
  sheet = sheet_of(capped_policy, [
    Item { ..chairs, age: none },
    Item { ..laptop, age: none },
    ring,
    Item { ..ring, name: "Brooch", price: none },
  ])

  // The laptop could go from $400 to its limit, and the chairs from $120 to $600.
  expect ranked(sheet, on: day("2027-04-30"))
    == ["send $2600", "Laptop $1100", "Chair $480", "Brooch $0", "replace 2 $1580"]
  expect ranked(sheet, on: day("2027-05-01"))[1] == "replace 2 $1580"
}

test "a row with no price is guessed at the middle price, and one with no category at the best" {
  stool = Item { name: "Stool", category: "Furniture", age: 5 }
  vase = Item { name: "Vase", age: 5, price: 1000 }

  // The middle of $100, $1,000 and $2,000 is $1,000.
  var sheet = sheet_of(capped_policy, [chairs, laptop, stool, vase])
  expect ranked(sheet)[1..3] == ["Stool $1000", "Vase $1000"]

  // If wear is never paid back, the best is Jewelry, which doesn't wear, and has room.
  sheet.policy.pays_replacement = false
  expect ranked(sheet)[1..3] == ["Vase $1000", "Stool $500"]
}

test "a blank's stake is what it adds to the first payment or to all of them, whichever is more" {
  var sheet = sheet_of(easy_policy, furniture)
  expect ranked(sheet)[..3] == ["chase $1240", "Dresser $1000", "Desk $320"]

  // The other rows cost $2,600.
  sheet.policy.categories[0].limit = 3000
  expect ranked(sheet)[..3] == ["chase $1240", "Dresser $400", "Desk $320"]
  sheet.policy.categories[0].limit = 2700
  expect ranked(sheet)[..3] == ["chase $1240", "Desk $320", "Dresser $200"]
  (sheet.policy.categories[0].limit, sheet.policy.pays_replacement) = (none, false)
  expect ranked(sheet) == ["chase $1240", "Desk $320", "Dresser $200"]
}

test "a lapsed deadline stays, with its late receipts, beside the rows that have extensions" {
  late = Receipt { date: day("2027-07-01"), amount: 100 }
  var sheet = sheet_of(capped_policy, [
    Item { ..chairs, receipts: [late] },
    Item { ..laptop, extended_to: day("2027-08-01") },
  ])
  sheet.policy.is_list_sent = true
  expect ranked(sheet, on: day("2027-07-01")) == ["chase $1060", "replace 1 $300", "lapsed $240"]
}

fn lapses(sheet: Sheet) -> List<Text> {
  risks_of(sheet, estimate(sheet.items, sheet.policy, today), today).filter_map(risk => {
    :lapsed(since) = risk.concern else return none
    some("${risk.stake / 100} since {since}")
  })
}

test "lapsed money is dated from the first deadline that cost something" {
  expect lapses(overdue_with(Item { ..ring, age: 5, price: 500 })) == ["$400 since 2027-02-28"]
  var sheet = overdue_with(Item { name: "Sofa", category: "Furniture", age: 5, price: 1000 })
  expect lapses(sheet) == ["$900 since 2026-12-01"]

  // The sofa's first payment fills this limit, so it had nothing to lose.
  sheet.policy.categories[0].limit = 200
  expect lapses(sheet) == ["$400 since 2027-02-28"]
}

test "the deadline that cost something is found among many that didn't" {
  costly = each(1..=9)
  var sheet = sheet_of(easy_policy, List.filled_by(9, at => {
    item = if at + 1 == costly { chairs } else { ring }
    Item { ..item, extended_to: day("2027-02-0{at + 1}") }
  }))

  sheet.policy.replace_by = day("2026-12-01")
  expect lapses(sheet) == ["$240 since 2027-02-0{costly}"]
}

test "money that an extension would bring back is listed even if no deadline cost anything" {
  late = Receipt { date: today, amount: 2000 }
  cheap = Receipt { date: day("2027-01-05"), amount: 100 }

  // The quantity has been lowered to one, so with longer, the late receipt would count instead.
  var sheet = sheet_of(easy_policy, [Item { ..laptop, receipts: [late, cheap] }])
  sheet.policy.replace_by = day("2027-02-01")
  expect lapses(sheet) == ["$800 since 2027-02-01"]
}

expect ranked(Sheet())
  == ["deductible $0", "overall_limit $0", "list_due $0", "replace_by $0", "fire_date $0"]

test "a missing age's stake is what the estimate gains if the thing was new" (
  generated: List<GeneratedRow>,
) {
  sheet = sheet_of(capped_policy, [Item { ..laptop, age: none }] + items_from(generated))
  var filled = copy sheet
  filled.update(Item { ..sheet.items[0], age: 0 })
  found = estimate(sheet.items, sheet.policy, today)
  gain = estimate(filled.items, sheet.policy, today).paid.first - found.paid.first
  expect risks_of(sheet, found, today)
    .has(Risk { concern: :incomplete(sheet.items[0], [:age], none), stake: gain })
}

test "a missing term's stake is the money that depends on it" {
  var sheet = sheet_of(capped_policy, [chairs, laptop])
  (sheet.policy.deductible, sheet.policy.replace_by) = (none, none)
  expect ranked(sheet) == ["send $2100", "deductible $2100", "replace_by $540"]
}

test "a blank day of the fire is listed on either kind of policy, with what's claimable" {
  original = Receipt { date: day("2024-05-01"), amount: 1000 }
  var sheet = sheet_of(easy_policy, [chairs, Item { ..television, receipts: [original] }])
  sheet.policy.fire_date = none
  expect ranked(sheet) == ["chase $960", "fire_date $400", "receipts $400", "replace 1 $240"]
  sheet.policy.pays_replacement = false
  expect ranked(sheet) == ["chase $960", "fire_date $0"]
}

test "a second category of the same name, which a saved sheet may have, adds to no stake" {
  var sheet = sheet_of(capped_policy, [chairs, Item { ..laptop, age: none }])
  sheet.policy.categories.push(Category { name: "Electronics" })
  expect ranked(sheet).has("Laptop $1100")
}

test "a deadline has its own stake, and counts only the rows that have money to recover" {
  var sheet = sheet_of(capped_policy, [
    chairs,
    chairs,
    ring,
    Item { ..laptop, extended_to: day("2027-08-01") },
  ])
  sheet.policy.is_list_sent = true
  expect ranked(sheet, on: day("2027-06-30")) == ["chase $2420", "replace 2 $480", "replace 1 $300"]
}

// Tries each way of filling the row's blanks in, and works the whole claim out again for each.
fn plain_stake(item: Item, sheet: Sheet) -> Int {
  prices = sheet.items.filter_map(other => other.price)
  middle = prices.filter(price => prices.count(other => other <= price) * 2 >= prices.size).min()
  var guess: Dollars? = middle
  if item.agreed_value is some(value) {
    var each_one = middle?.units else 0
    while each_one * item.quantity < value.units { each_one += 1 }

    guess = Usd.units(each_one)
  }

  names = sheet.policy.categories.map(category => category.name)
  others = sheet.items.filter(other => other.id != item.id)
  ages: List<Years> = [0, 0.1, 3, 999]
  now = plain_paid(sheet.items, sheet.policy, today)
  var most = 0
  for category in if names.has(item.category) { [item.category] } else { names } {
    for age in ages {
      filled = Item { ..item, category, age: item.age else age, price: item.price else guess }
      after = plain_paid(others + [filled], sheet.policy, today)
      most = max(most, max(after.first - now.first, after.total() - now.total()))
    }
  }

  most
}

// Leaves out the deadlines for replacing, which have a test of their own.
fn plain_list(sheet: Sheet) -> List<(Text, Int)> {
  policy = sheet.policy
  paid = plain_paid(sheet.items, policy, today)
  var list = List<(Text, Int)>()
  if not policy.is_list_sent {
    list.push((if policy.list_due is none { "list_due" } else { "send" }, paid.total()))
  }

  if policy.deductible is none { list.push(("deductible", paid.total())) }
  if policy.overall_limit is none { list.push(("overall_limit", paid.total())) }
  if policy.replace_by is none and policy.pays_replacement {
    list.push(("replace_by", paid.recoverable))
  }

  if policy.fire_date is none { list.push(("fire_date", paid.claimable)) }

  // A drawn sheet has had no payment or request, and its list has no day.
  if policy.is_list_sent and paid.claimable > 0 { list.push(("receipts", paid.claimable)) }
  if policy.is_list_sent and paid.first > 0 { list.push(("chase", paid.first)) }

  overdue = sheet.items.map(item => {
    if (last_day(item, policy) else today) < today {
      Item { ..item, extended_to: today }
    } else {
      item
    }
  })

  lost = plain_paid(overdue, policy, today).total() - paid.total()
  if lost > 0 { list.push(("lapsed", lost)) }
  for item in sheet.items {
    has_category = policy.categories.any(category => category.name == item.category)
    if item.name == "" or not has_category or item.age is none or item.price is none {
      list.push(("row {item.id}", plain_stake(item, sheet)))
    }
  }

  list
}

test "the list has just what a plain model finds, once each" (seed: Int) {
  var draw = Draw(seed)
  sheet = draw.sheet()
  found = estimate(sheet.items, sheet.policy, today)
  var listed = List<(Text, Int)>(), days = List<Date>(), to_recover = 0
  for risk in risks_of(sheet, found, today) {
    match risk.concern {
      :send_list(_) => listed.push(("send", risk.stake))
      :lapsed(_) => listed.push(("lapsed", risk.stake))
      :send_receipts => listed.push(("receipts", risk.stake))
      :chase => listed.push(("chase", risk.stake))
      :missing_term(term) => listed.push(("{term.name}", risk.stake))
      :incomplete(item, _, _) => listed.push(("row {item.id}", risk.stake))
      :replace(by, _) => {
        expect by >= today and not days.has(by)
        days.push(by)
        to_recover += risk.stake
      }
    }
  }

  expect listed.sorted() == plain_list(sheet).sorted()
  if sheet.policy.replace_by is not none {
    expect to_recover == plain_paid(sheet.items, sheet.policy, today).recoverable
  }
}

test "no price that fits a row's value adds more to the first payment than its stake" (seed: Int) {
  var draw = Draw(seed)
  var sheet = draw.sheet()
  priced = Item { ..sheet.items[0], category: "A", price: 2000, agreed_wear: none }
  value = min(draw.value(priced), Usd.units(priced.cost()))
  blank = Item { ..priced, price: none, agreed_value: value }
  sheet.update(blank)
  others = sheet.items[1..]
  gain = plain_paid(others + [Item { ..blank, price: priced.price }], sheet.policy, today).first
    - plain_paid(sheet.items, sheet.policy, today).first
  expect risks_of(sheet, estimate(sheet.items, sheet.policy, today), today)
    .any(risk => risk.concern is :incomplete(item, _, _) and item == blank and risk.stake >= gain)
}

test "a deadline puts nothing at stake if a row that has longer would fill their limit" {
  radio = Item { ..laptop, age: 4, price: 1000 }
  var sheet = sheet_of(capped_policy, [
    radio,
    radio,
    Item { ..radio, price: 2000, extended_to: day("2027-08-01") },
  ])
  sheet.policy.is_list_sent = true

  // The rows are worth $800, so the limit leaves $700, and the last alone has $1,600 withheld.
  expect ranked(sheet, on: day("2027-06-30")) == ["replace 1 $700", "chase $300", "replace 2 $0"]
}

test "a deadline's stake is what a plain model loses when it passes" (seed: Int) {
  var draw = Draw(seed)
  var sheet = draw.sheet()

  // Few drawn sheets have several deadlines ahead, so each row is given one.
  for item in copy sheet.items {
    sheet.update(Item { ..item, extended_to: today.plus_days(item.id % 4) })
  }

  for risk in risks_of(sheet, estimate(sheet.items, sheet.policy, today), today) {
    :replace(by, _) = risk.concern else continue
    next = by.plus_days(1) else panic("a drawn date is near today")
    expect risk.stake
      == plain_paid(sheet.items, sheet.policy, by).total()
        - plain_paid(sheet.items, sheet.policy, next).total()
  }
}

test "lapsed money is dated from the first day that a plain model is paid less after" (seed: Int) {
  var draw = Draw(seed)
  sheet = draw.sheet()

  // By this day every drawn deadline has passed, but for the distant ones.
  later = day("2027-03-05")
  days = List.filled_by(9, back => later.plus_days(back - 8) else panic("it's near today"))
  paid = days.map(on => plain_paid(sheet.items, sheet.policy, on).total())
  first_less = paid.find_where(sum => sum < paid[0]) else return
  for risk in risks_of(sheet, estimate(sheet.items, sheet.policy, later), later) {
    if risk.concern is :lapsed(since) { expect since == days[first_less - 1] }
  }
}

fn follow_ups(sheet: Sheet) -> List<Text> {
  ranked(sheet).filter(risk => not risk.starts_with("replace"))
}

test "the insurer is chased for just what was sent 30 or more days ago" {
  var (early, late) = (with_two_receipts(1300), with_two_receipts(1300))
  expect follow_ups(early) == ["receipts $450", "chase $100"]
  send(edit early, on: "2027-01-30")
  send(edit late, on: "2027-01-31")
  expect follow_ups(early) == ["chase $550"] and follow_ups(late) == ["chase $100"]
  (early.policy.list_sent_on, late.policy.list_sent_on) = (day("2027-01-31"), day("2027-01-31"))
  expect follow_ups(early) == [] and follow_ups(late) == []
  late.policy.list_sent_on = each(some(day("2027-01-30")), none)
  expect follow_ups(late) == ["chase $100"]
}

test "there's no entry for receipts that would ask for nothing, or before the list is sent" {
  var sheet = living_room()
  sheet.policy.categories[0].limit = 1500
  receive(edit sheet, 1400)
  buy(edit sheet, sofa_id)
  expect follow_ups(sheet) == ["receipts $200"]
  send(edit sheet)
  buy(edit sheet, chairs_id)
  expect follow_ups(sheet) == []
  sheet = with_two_receipts(1000)
  sheet.policy.mark_list(false, today)
  expect follow_ups(sheet) == ["list_due $3100"]
}
