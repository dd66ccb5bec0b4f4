import json
import ./receipts { add_receipt, remove_receipt }
import ./samples {
  buy, chairs_id, day, living_room, receive, send, sofa_id, television_id, today, with_two_receipts,
}

// These are the dollars that are received, waiting, not yet asked for and paid ahead.
fn stands(sheet: Sheet) -> List<Int> {
  found = standing_of(sheet, estimate(sheet.items, sheet.policy, today), today)
  cents = [found.received, found.waiting, found.unasked, found.ahead]
  expect cents.all(sum => sum % 100 == 0)
  cents.map(sum => sum / 100)
}

fn in_short(request: Request) -> Text {
  "{request.lines.map(line => line.name).join(", ")}: {request.asked} cents"
}

fn next(sheet: Sheet) -> Text? {
  in_short(try next_request(sheet, estimate(sheet.items, sheet.policy, today), today))
}

test "with no receipts, the first payment is waiting until it has come" {
  var sheet = living_room()
  expect stands(sheet) == [0, 1400, 0, 0] and next(sheet) is none
  receive(edit sheet, 1000)
  receive(edit sheet, 300)
  expect stands(sheet) == [1300, 100, 0, 0]
}

test "a receipt is sent once, though another is exactly like it" {
  var sheet = with_two_receipts(1400)
  expect stands(sheet) == [1400, 0, 450, 0] and next(sheet) == "Television, Chair: 45000 cents"
  send(edit sheet)
  expect stands(sheet) == [1400, 450, 0, 0] and next(sheet) is none
  buy(edit sheet, chairs_id)
  expect next(sheet) == "Chair: 5000 cents"

  is_sent_one = each(false, true)
  receipt = copy sheet.items[2].receipts[if is_sent_one { 0 } else { 1 }]
  remove_receipt(edit sheet, chairs_id, receipt)
  if is_sent_one {
    expect stands(sheet) == [1400, 400, 50, 0] and next(sheet) == "Chair: 5000 cents"
  } else {
    expect stands(sheet) == [1400, 450, 0, 0] and next(sheet) is none
  }
}

test "a limit can leave a request nothing to ask for, and one from before the fire isn't sent" {
  var sheet = living_room()
  sheet.policy.categories[0].limit = 1500
  receive(edit sheet, 1400)
  buy(edit sheet, television_id, on: "2026-05-01")
  buy(edit sheet, sofa_id)
  send(edit sheet)
  buy(edit sheet, chairs_id)
  send(edit sheet)
  expect sheet.ledger.requests.map(kept => in_short(kept.request))
    == ["Sofa: 20000 cents", "Chair: 0 cents"]
  expect stands(sheet) == [1400, 200, 0, 0] and next(sheet) is none
}

test "the deductible comes off just one request" {
  var sheet = living_room()
  sheet.policy.deductible = 2000
  buy(edit sheet, television_id)
  expect next(sheet) == "Television: 30000 cents"
  send(edit sheet)
  buy(edit sheet, sofa_id)
  expect next(sheet) == "Sofa: 100000 cents"
  send(edit sheet)
  expect stands(sheet) == [0, 1300, 0, 0]
}

test "what was paid ahead comes off the next request" {
  var sheet = living_room()
  receive(edit sheet, 2000)
  expect stands(sheet) == [2000, 0, 0, 600]
  buy(edit sheet, television_id)
  expect stands(sheet) == [2000, 0, 0, 200] and next(sheet) == "Television: 0 cents"
  buy(edit sheet, sofa_id)
  expect stands(sheet) == [2000, 0, 800, 0] and next(sheet) == "Television, Sofa: 80000 cents"
}

test "nothing is sent before the list, or on a day after today" {
  var sheet = with_two_receipts(1000)
  send(edit sheet, on: "2027-03-02")
  expect sheet == with_two_receipts(1000)
  sheet.policy.is_list_sent = false
  send(edit sheet)
  expect sheet.ledger.requests.is_empty() and stands(sheet) == [1000, 0, 850, 0]
}

test "a late receipt waits for an extension, and isn't taken for sent meanwhile" {
  var sheet = with_two_receipts(1400)
  sheet.policy.replace_by = day("2027-01-20")
  buy(edit sheet, sofa_id, on: "2027-01-21")
  send(edit sheet)
  sheet.update(Item { ..sheet.items[1], extended_to: day("2027-01-21") })
  expect stands(sheet) == [1400, 450, 1000, 0] and next(sheet) == "Sofa: 100000 cents"
}

test "taking back the first of two requests frees just its receipts" {
  var sheet = with_two_receipts(1400)
  send(edit sheet, on: "2027-02-01")
  buy(edit sheet, sofa_id)
  send(edit sheet)
  sheet.ledger.take_back(sheet.ledger.requests[0].id)
  expect stands(sheet) == [1400, 1000, 450, 0] and next(sheet) == "Television, Chair: 45000 cents"
  expect json.try_decode<Sheet>(json.encode(sheet)) == sheet
}

test "the figures add up even if the sent receipts alone would be worth more than all of them" {
  var sheet = living_room()
  add_receipt(edit sheet, chairs_id, Receipt { date: today, amount: 60 })
  send(edit sheet)
  buy(edit sheet, chairs_id)
  send(edit sheet)
  sheet.ledger.take_back(sheet.ledger.requests[0].id)

  // Just the $60 receipt counts now, for $10. The other, which is sent, would be worth $50.
  sheet.update(Item { ..sheet.items[2], quantity: 1 })
  expect stands(sheet) == [0, 1160, 0, 0] and next(sheet) == "Chair: 0 cents"
}
