import ./samples { living_room, sofa_id }

fn agreed(sheet: Sheet) -> (Percent?, Dollars?) {
  sofa = sheet.item(sofa_id) else panic("the claim has a sofa")
  (sofa.agreed_wear, sofa.agreed_value)
}

test "entering a percent or a value clears the other, even if it's zero, and a blank doesn't" {
  var sheet = living_room()
  enter_wear(edit sheet, sofa_id, 43)
  enter_value(edit sheet, sofa_id, none)
  expect agreed(sheet) == (43, none)
  enter_value(edit sheet, sofa_id, 0)
  enter_wear(edit sheet, sofa_id, none)
  expect agreed(sheet) == (none, 0)
  enter_wear(edit sheet, sofa_id, 0)
  expect agreed(sheet) == (0, none)
}

test "nothing is entered for a row that has gone" {
  var sheet = living_room()
  enter_value(edit sheet, 99, 100)
  enter_wear(edit sheet, 99, 10)
  expect sheet == living_room()
}
