import ./policy { Category }

fn with_categories(names: [Text]) -> Text {
  var sheet = Sheet()
  sheet.policy.categories = names.map(name => Category { name })
  json.encode(sheet)
}

test "a backup is refused for two categories of exactly one name, wherever they are" {
  expect read_backup(with_categories([
    "Art", "Tools", "Toys", "Tools",
  ])) fails Refusal.repeated_category("Tools")
  expect read_backup(with_categories(["Tools", "tools", "Tools "])).policy.categories.size == 3
  expect read_backup(with_categories([])).policy.categories.is_empty()
  expect read_backup("[]") fails Refusal.not_a_backup
}
