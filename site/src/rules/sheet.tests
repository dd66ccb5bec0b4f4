import ./item { Receipt }
import ./samples { capped_policy, chairs, ring, sheet_of, today }

fn furnished() -> Sheet {
  sheet_of(capped_policy, [
    Item { ..chairs, room: "Kitchen", receipts: [Receipt { date: today, amount: 100 }] },
    Item { ..ring, room: "Bedroom" },
  ])
}

fn places(sheet: Sheet) -> List<Text> { sheet.items.map(item => "{item.room} {item.name}") }

test "a copy goes under its original or to another room, without receipts" {
  var sheet = furnished()
  sheet.duplicate(1)
  sheet.duplicate(1, room: "Bedroom")
  expect places(sheet) == ["Kitchen Chair", "Kitchen Chair", "Bedroom Ring", "Bedroom Chair"]
  expect sheet.items.map(item => item.receipts.size) == [1, 0, 0, 0]
  expect sheet.duplicate(99) is none
}

test "rows follow a renamed room, and keep a room from being removed" {
  var sheet = furnished()
  sheet.rename_room("Kitchen", "bedroom")
  sheet.rename_room("Kitchen", "Galley")
  sheet.remove_room("Galley")
  sheet.remove_room("Living room")
  sheet.add_room(" ")
  expect sheet.rooms == ["Galley", "Bedroom"]
  expect places(sheet) == ["Galley Chair", "Bedroom Ring"]
}

test "rows follow a renamed category, and outlast a removed one" {
  var sheet = furnished()
  sheet.rename_category("Jewelry", "Valuables")
  sheet.remove_category("Furniture")
  sheet.add_category("VALUABLES")
  expect sheet.policy.category_names() == ["Electronics", "Valuables"]
  expect sheet.items.map(item => item.category) == ["", "Valuables"]
}

test "a sheet reads back, unless it breaks its own rules" {
  saved = json.encode(furnished())
  expect json.try_decode<Sheet>(saved) == furnished()
  expect json.try_decode<Sheet>(saved.replace(`"id":2`, `"id":1`)) is none
  expect json.try_decode<Sheet>(saved.replace(`"room":"Kitchen"`, `"room":"Attic"`)) is none
  expect json.try_decode<Sheet>("\{}") is none
}

test "a saved row can't have both the adjuster's wear and their value" {
  saved = json.encode(furnished())
  expect json.try_decode<Sheet>(saved.replace(`"id":2`, `"id":2,"agreed_value":9`)) is not none
  both = saved.replace(`"id":2`, `"id":2,"agreed_wear":5,"agreed_value":9`)
  expect json.try_decode<Sheet>(both) is none
}

test "whatever could be entered reads back" (items: List<Item>, policy: Policy) {
  var sheet = Sheet()
  sheet.policy = policy
  for item in items { sheet.add(item) }

  expect json.try_decode<Sheet>(json.encode(sheet)) == sheet
}
