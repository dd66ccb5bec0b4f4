import ./samples { day, today }
import ./sheet { Sheet }

const advance = Payment { date: day("2027-01-15"), amount: 1000, note: "Advance" }

test "payments that are alike are corrected and removed one at a time" {
  var ledger = Ledger()
  for _ in 0..3 { ledger.add_payment(advance, today) }

  ledger.correct_payment(Payment { id: 2, date: today, amount: 300.25 }, today)
  ledger.remove_payment(1)
  ledger.correct_payment(Payment { id: 1, date: today, amount: 7 }, today)
  expect ledger.payments.map(payment => payment.note) == ["", "Advance"]
  expect ledger.received() == 1300_25
}

test "a payment can't be for nothing, or dated after today" {
  var ledger = Ledger()
  ledger.add_payment(advance, today)
  ledger.add_payment(Payment { ..advance, date: day("2027-03-02") }, today)
  ledger.correct_payment(Payment { ..advance, id: 1, date: day("2027-03-02") }, today)
  expect ledger.payments == [Payment { ..advance, id: 1 }]
  expect PaidSum.of(0) is none and PaidSum.of(0.01) is not none
}

test "payments read back, unless they break the ledger's rules" {
  var sheet = Sheet()
  for _ in 0..2 { sheet.ledger.add_payment(advance, today) }

  saved = json.encode(sheet)
  expect json.try_decode<Sheet>(saved) == sheet
  expect json.try_decode<Sheet>(saved.replace(`"id":2`, each(`"id":1`, `"id":3`))) is none
  expect json.try_decode<Sheet>(saved.replace("1000.00", "0.00")) is none
}
