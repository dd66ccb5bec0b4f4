import random
import test_tabs { BrowserTab, css, wait }
import unicode
import ../rules/item { Item }
import ../rules/policy { Category }
import ../rules/samples { living_room }
import ../rules/sheet { Sheet }
import ./helpers { cell_of, column_texts, figures, open_sheet, press_each, store_sheet }

with test_tabs

// It has the 13 usual categories.
fn with_bracelet() -> Sheet {
  var sheet = Sheet()
  for edit category in sheet.policy.categories {
    if category.name == "Jewelry" { category.limit = 1500 }
  }

  sheet.add(Item { room: "Living room", name: "Bracelet", age: 10, price: 6000 })
  sheet
}

// Types in the bracelet's cell, and returns what that then shows.
fn after_typing(tab: BrowserTab, text: Str, last_key: Str = "enter") -> Text {
  tab.click(cell_of("Bracelet", "category"))
  press_each(tab, text)
  tab.press(last_key)
  column_texts(tab, "category")[0]
}

test "typing Jewelry puts a bracelet under the limit on jewelry" {
  tab = open_sheet(with_bracelet())
  for (text, last_key) in [
    ("Jewelry", "enter"), ("jewelry", "enter"), ("Jew", "enter"), ("Jewelry", "tab"),
  ] {
    expect after_typing(tab, text, last_key: last_key) == "Jewelry"
    expect figures(tab)[..3] == ["$1,500.00", "$0.00", "$0.00"]
    tab.click("Undo")
  }
}

test "a whole name comes before the start of another, and other text is refused" {
  var sheet = with_bracelet()
  sheet.add_category("Art")
  tab = open_sheet(sheet)
  expect after_typing(tab, "Art") == "Art"
  expect after_typing(tab, "Art and") == "Art and collections"
  expect after_typing(tab, "B") == "Bedding and towels"
  expect after_typing(tab, "Bo") == "Books and toys"
  _ = after_typing(tab, "Jewels")
  expect tab.screen().contains("isn't one of the choices")
  tab.press("escape")
  expect column_texts(tab, "category") == ["Books and toys"]
}

test "a pasted category has to be a whole name" {
  tab = open_sheet(living_room())
  tab.click(cell_of("Television", "category"))
  tab.paste(css("[role=grid]"), "Furn")
  expect column_texts(tab, "category")[0] == "Electronics" and figures(tab)[0] == "$1,400.00"
  tab.paste(css("[role=grid]"), "Furniture")
  expect figures(tab)[..3] == ["$1,600.00", "$0.00", "$1,500.00"]
}

fn listed(name: Str) -> Text { css("td [role=option]", text: name) }

test "a category is still picked with the mouse, and the keys go on from there" {
  tab = open_sheet(with_bracelet())
  tab.double_click(cell_of("Bracelet", "category"))
  tab.click(listed("Jewelry"))
  for key in ["right", "3", "enter"] { tab.press(key) }

  expect column_texts(tab, "category") == ["Jewelry"] and column_texts(tab, "quantity") == ["3"]
  tab.double_click(cell_of("Bracelet", "category"))
  tab.click(listed("No category"))
  expect column_texts(tab, "category") == ["Add category"]
}

test "the arrows go on from the row's category, or from what has been typed" {
  tab = open_sheet(with_bracelet())
  for (keys, category) in [
    ("enter down down enter", "Art and collections"),
    ("enter up enter", "Appliances"),
    ("J down enter", "Kitchenware"),
    ("enter T o enter", "Tools"),
    ("W down enter", "Work equipment"),
    ("enter enter", "Work equipment"),
    ("J escape", "Work equipment"),
    ("J backspace enter", "Add category"),
  ] {
    tab.click(cell_of("Bracelet", "category"))
    for key in keys.words() { tab.press(key) }

    expect column_texts(tab, "category") == [category]
  }
}

test "a pointer that rests on the list doesn't change what Enter keeps" {
  tab = open_sheet(with_bracelet())
  tab.click(cell_of("Bracelet", "category"))
  for key in ["H", "down"] { tab.press(key) }

  tab.hover(listed("Household"))
  expect tab.texts(css("td [aria-checked=true]")) == ["Jewelry"]
  tab.press("enter")
  expect column_texts(tab, "category") == ["Jewelry"]
}

test "a click on the row below reaches it, though a name is being typed" {
  var sheet = with_bracelet()
  sheet.add(Item { room: "Living room", name: "Drill" })
  tab = open_sheet(sheet)
  tab.click(cell_of("Bracelet", "category"))
  press_each(tab, "Jew")
  expect tab.texts(css(".category-hint")) == ["Jewelry"]
  tab.click(cell_of("Drill", "category"))
  press_each(tab, "Too")
  tab.press("enter")
  expect column_texts(tab, "category") == ["Jewelry", "Tools"]
}

test "a click on another cell keeps a name, and says that other text wasn't kept" {
  tab = open_sheet(with_bracelet())
  for text in ["Tools", "Jewels"] {
    tab.click(cell_of("Bracelet", "category"))
    press_each(tab, text)
    expect tab.is_visible("No category starts with that.") == (text == "Jewels")
    tab.click(cell_of("Bracelet", "price"))
    expect column_texts(tab, "category") == ["Tools"]
  }

  expect tab.is_visible("“Jewels” wasn't kept.")
}

test "every usual name chooses its own category, in any capitals and at any speed" {
  set_time_limit(5m)
  tab = open_sheet(with_bracelet())
  for at, name in with_bracelet().policy.category_names() {
    tab.click(cell_of("Bracelet", "category"))
    for char in [name, name.upper_ascii(), name.lower_ascii()][at % 3].chars {
      press_each(tab, "{char}")
      if at % 2 == 0 { wait(2s) }
    }

    tab.press("enter")
    expect column_texts(tab, "category") == [name]
  }
}

// With so few words, names often start alike, or differ only in their capitals.
fn drawn_name(edit rng: random.Rng) -> Text {
  words = ["Art", "art", "Arts", "No", "No category", "TV"]
  List.filled_by(rng.below(2) + 1, _ => Text(words[rng.below(words.size)])).join(" ")
}

test "whatever is typed, a row gets just the category that it names, or stays as it was" {
  set_time_limit(5m)
  tab = open_sheet(with_bracelet())
  var rng = random.new(1)
  for _ in 0..8 {
    var sheet = with_bracelet(), names: List<Text> = ["Jewelry"]
    for _ in 0..5 { names.push_unique(drawn_name(edit rng)) }

    sheet.policy.categories = names.map(name => Category { name })
    sheet.update(Item { ..sheet.items[0], category: "Jewelry" })
    for _ in 0..5 {
      store_sheet(tab, sheet)
      name = if rng.below(4) == 0 { drawn_name(edit rng) } else { names[rng.below(names.size)] }
      start = name.first_chars(rng.below(name.size * 2) + 1).trim()
      typed = if rng.below(2) == 0 { start.upper_ascii() } else { Text(start) }
      lower = unicode.lower(typed)
      matches = names.filter(it => it == typed)
        + names.filter(it => unicode.lower(it) == lower)
        + names.filter(it => unicode.lower(it).starts_with(lower))

      _ = after_typing(tab, typed, last_key: ["enter", "tab"][rng.below(2)])
      is_refused = matches.is_empty() and lower != "no category"
      expect tab.screen().contains("isn't one of the choices") == is_refused
      tab.press("escape")
      expect column_texts(tab, "category")[0]
        == (matches.first() else if is_refused { "Jewelry" } else { "Add category" })
    }
  }
}
