// What a file has to be before it can take the place of the family's sheet.
import json
import ./sheet { Sheet }

pub type Refusal = not_a_backup | repeated_category(name: Text)

pub fn read_backup(text: Str) -> Sheet {
  spec decoded = json.try_decode<Sheet>(text)
  claim succeeds == (decoded is some(sheet) and sheet.policy.applies_every_category())
  claim if succeeds { decoded == result }

  backup = json.try_decode<Sheet>(text) else fail Refusal.not_a_backup
  for at, category in backup.policy.categories {
    if backup.policy.find_category(category.name) != at {
      fail Refusal.repeated_category(category.name)
    }
  }

  backup
}
