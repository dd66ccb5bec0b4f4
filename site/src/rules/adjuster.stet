// Entering what the adjuster allowed for a row, which is a percent of wear or a value in dollars.
import ./item { Item }
import ./policy { Dollars, Percent }
import ./sheet { Sheet }
import ./wording { first_due, with_row }

// A value clears the row's percent. A blank clears just the value.
pub fn enter_value(edit sheet: Sheet, id: Int, value: Dollars?) {
  claim if old sheet.item(id) is some(item) {
    sheet.items == with_row(old sheet.items, Item {
      ..item,
      agreed_value: value,
      agreed_wear: if value is none { item.agreed_wear } else { none },
    })
  } else {
    identical(sheet, old sheet)
  }

  // It changes no other row's worn value, and no payment or kept request.
  claim sheet.policy == old sheet.policy and sheet.ledger == old sheet.ledger
  claim every at, item in old sheet.items {
    item.id == id or first_due(sheet.items[at], sheet.policy) == first_due(item, old sheet.policy)
  }

  var item = sheet.item(id) else return
  if value is not none { item.agreed_wear = none }
  item.agreed_value = value
  sheet.update(item)
}

// A percent clears the row's value. A blank clears just the percent.
pub fn enter_wear(edit sheet: Sheet, id: Int, percent: Percent?) {
  claim if old sheet.item(id) is some(item) {
    sheet.items == with_row(old sheet.items, Item {
      ..item,
      agreed_wear: percent,
      agreed_value: if percent is none { item.agreed_value } else { none },
    })
  } else {
    identical(sheet, old sheet)
  }

  claim sheet.policy == old sheet.policy and sheet.ledger == old sheet.ledger

  var item = sheet.item(id) else return
  if percent is not none { item.agreed_value = none }
  item.agreed_wear = percent
  sheet.update(item)
}
