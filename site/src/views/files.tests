import json
import random
import test_tabs { BrowserTab, css, open_tab, wait }
import ../rules/item { Item, Receipt }
import ../rules/policy { Category, Dollars }
import ../rules/receipts { add_receipt }
import ../rules/samples { day, easy_policy, living_room, ring, sheet_of, small_house }
import ../rules/sheet { Sheet }
import ./helpers {
  clear_it_all, column_texts, download_backup, enter, figures, go_to_screen, in_days,
  look_at_the_example, open_file, open_sheet, restore, store_sheet,
}

with test_tabs

fn house_with_blanks() -> Sheet {
  var sheet = small_house()
  sheet.add(Item { room: "Kitchen", name: "Vase, blue" })
  sheet
}

test "a backup carries the sheet to another device" {
  backup = download_backup(open_sheet(small_house()))
  phone = open_tab("/", browser: "phone")
  open_file(phone, backup)
  phone.reload()
  expect figures(phone) == ["$2,060.00", "$0.00", "$540.00", "$3,000.00"]
}

test "a sheet is replaced only by a real backup, after a yes, and Undo brings it back" {
  tab = open_sheet(small_house())
  open_file(tab, `{"name": "something else"}`)
  expect tab.screen().contains("isn't a backup")
  tab.click("Close")
  open_file(tab, json.encode(Sheet()))
  tab.click("Cancel")
  expect figures(tab)[0] == "$2,060.00"
  restore(tab, json.encode(Sheet()))
  expect figures(tab)[0] == "$0.00"
  tab.click("Undo")
  expect figures(tab)[0] == "$2,060.00"
}

fn with_only(name: Str, price: Dollars) -> Sheet {
  sheet_of(living_room().policy, [Item { name, category: "Furniture", age: 0, price }])
}

fn first_payment_after(button: Str, tab: BrowserTab) -> Text {
  tab.click(button)
  figures(tab)[0]
}

test "Undo goes back through two wrong backups, and the edit before them" {
  tab = open_sheet(living_room())
  tab.click("Select Sofa")
  expect first_payment_after("Delete", tab) == "$400.00"
  restore(tab, json.encode(with_only("Desk", 800)))
  restore(tab, json.encode(with_only("Bed", 1200)))
  expect figures(tab)[0] == "$700.00"
  for sum in ["$300.00", "$400.00", "$1,400.00"] { expect first_payment_after("Undo", tab) == sum }

  expect column_texts(tab, "name") == ["Television", "Sofa", "Chair"]
  for sum in ["$400.00", "$300.00", "$700.00"] { expect first_payment_after("Redo", tab) == sum }
}

test "Undo goes back through a backup, and the starting over before it" {
  tab = open_sheet(living_room())
  clear_it_all(tab)
  restore(tab, json.encode(with_only("Desk", 800)))
  for sum in ["$0.00", "$1,400.00"] { expect first_payment_after("Undo", tab) == sum }

  expect column_texts(tab, "name") == ["Television", "Sofa", "Chair"]
}

type Move = add_row | backup | start_over | undo | redo
type Break = reload | example | backup_from_example | other_tab

fn shown(tab: BrowserTab) -> Text? { tab.stored(:unsent, "sheet") }

test "Undo and Redo go through every version since the last reload, example or other tab's save" {
  set_time_limit(10m)
  tab = open_sheet(living_room())
  var rng = random.new(2)
  var versions: List<Text?> = [shown(tab)], at = 0
  for pause in Break.all {
    for number in 0..8 {
      match Move.all[rng.below(Move.all.size)] {
        :undo => if at > 0 {
          tab.click("Undo")
          at -= 1
        }
        :redo => if at < versions.size - 1 {
          tab.click("Redo")
          at += 1
        }
        change => {
          match change {
            :add_row => enter(tab, "What did you lose?", "Pew")
            :backup => restore(tab, json.encode(with_only("Desk {pause.name} {number}", 800)))
            else => clear_it_all(tab)
          }

          if shown(tab) != versions[at] {
            versions = versions[..at + 1] + [shown(tab)]
            at += 1
          }
        }
      }

      expect shown(tab) == versions[at] and tab.is_enabled("Undo") == (at > 0)
      expect tab.is_enabled("Redo") == (at < versions.size - 1)
    }

    for earlier in reverse versions[..at] {
      tab.click("Undo")
      expect shown(tab) == earlier
    }

    own = shown(tab)
    match pause {
      :reload => tab.reload()
      :other_tab => store_sheet(tab, house_with_blanks())
      :example | :backup_from_example => {
        look_at_the_example(tab)
        tab.click("Copy Bookcase")
        if pause == :example {
          tab.click("Go to my own sheet")
        } else {
          restore(tab, json.encode(small_house()))
        }
      }
    }

    versions = if pause == :backup_from_example { [own, shown(tab)] } else { [shown(tab)] }
    at = versions.size - 1
    expect tab.is_enabled("Undo") == (at > 0) and tab.is_disabled("Redo")
  }
}

test "a backup's row keeps a category that its policy lacks, and counts once that's added" {
  var sheet = living_room()
  sheet.add(Item { room: "Living room", name: "Piano", category: "Music", age: 3, price: 6000 })
  tab = open_sheet(living_room())
  restore(tab, json.encode(sheet))
  expect column_texts(tab, "category")[3] == "Add category" and figures(tab)[0] == "$1,400.00"
  tab.click("Files")
  tab.click("List for your insurer")
  expect tab.texts(css("dialog td")).has("Music")
  tab.click("Close")
  go_to_screen(tab, "Policy")
  tab.click("Add a category")
  enter(tab, "Name", "Music")
  expect tab.value("Yearly wear for Music") == "10"
  expect figures(tab)[..3] == ["$5,600.00", "$0.00", "$3,500.00"]
}

// The ring is under the first Jewelry, which has no limit.
fn with_second_category(name: Str) -> Sheet {
  var sheet = sheet_of(easy_policy, [Item { ..ring, price: 500 }])
  sheet.policy.categories.push(Category { name, limit: 100 })
  sheet
}

test "a backup with two categories of one name is refused, and the message names it" {
  tab = open_sheet(small_house())
  open_file(tab, json.encode(with_second_category("Jewelry")))
  expect not tab.is_visible("Replace your sheet?")
  expect tab.screen().contains("more than one category named “Jewelry”")
  expect tab.stored(:unsent, "sheet") == json.encode(small_house())
  tab.click("Close")
  open_file(tab, json.encode(with_second_category("Watches")))
  expect tab.is_visible("Replace your sheet?")
  tab.click("Replace")
  expect figures(tab)[0] == "$500.00"
}

test "a sheet that's already saved with two categories of one name still opens" {
  tab = open_sheet(with_second_category("Jewelry"))
  tab.reload()
  expect figures(tab)[0] == "$500.00" and tab.count(css(".notice")) == 0
  go_to_screen(tab, "Policy")
  expect tab.texts(css(".categories .link")) == ["Furniture", "Electronics", "Jewelry", "Jewelry"]
}

test "the example leaves the sheet alone, and starting over clears it" {
  tab = open_sheet(small_house())
  look_at_the_example(tab)
  tab.click("Copy Bookcase")
  tab.click("Go to my own sheet")
  expect figures(tab)[0] == "$2,060.00"
  clear_it_all(tab)
  tab.reload()
  expect figures(tab)[0] == "$0.00"
}

test "a sheet that can't be read can be downloaded, before and after a new one is started" {
  damaged = `{"policy": 3`
  tab = open_tab("/")
  tab.click("Files")
  expect tab.is_visible("Open a backup") and not tab.is_visible("Download the unreadable sheet")
  tab.store(:unsent, "sheet", damaged)
  tab.reload()
  expect tab.has_text(css(".notice"), "download it from Files")
  tab.click("Files")
  tab.click("Download the unreadable sheet")
  tab.click("Close")
  tab.click("Start my sheet")
  enter(tab, "What did you lose?", "Pew")
  tab.reload()
  tab.click("Files")
  tab.click("Download the unreadable sheet")
  expect tab.downloads().map(file => file.text()) == [damaged, damaged]
  tab.click("Close")
  expect column_texts(tab, "name") == ["Pew"]
}

fn all_stored(tab: BrowserTab) -> List<(Text, Text?)> {
  tab.stored_keys(:unsent).map(key => (copy key, tab.stored(:unsent, key)))
}

// Takes each unreadable sheet that the open Files dialog offers, which must change nothing.
fn download_unreadable(tab: BrowserTab) -> List<Text> {
  (stored, earlier) = (all_stored(tab), tab.downloads().size)
  for label in tab.texts(css("dialog button")) {
    if not label.contains("unreadable sheet") { continue }
    tab.click(label)
    wait(1s)  // Chromium drops downloads after the tenth in a second.
  }

  expect all_stored(tab) == stored
  tab.downloads()[earlier..].map(file => file.text())
}

type Sequel = start | add_row | fail_to_save | restore | see_example | start_over

test "whatever the family does next, the unreadable sheet is still to be had" {
  set_time_limit(5m)
  damaged = "\u{FEFF} \{\"rooms\": [\"Zoë’s 🔥\"],\r\n\t"
  tab = open_tab("/")
  tab.store(:unsent, "sheet", damaged)
  tab.click("Start my sheet")
  match each(Sequel.all) {
    :start => {}
    :add_row => enter(tab, "What did you lose?", "Pew")
    :fail_to_save => {
      tab.set_storage_full(true)
      enter(tab, "What did you lose?", "Pew")
    }
    :restore => restore(tab, json.encode(small_house()))
    :see_example => look_at_the_example(tab)
    :start_over => {
      enter(tab, "What did you lose?", "Pew")
      clear_it_all(tab)
    }
  }

  tab.click("Files")
  expect download_unreadable(tab) == [damaged]
}

test "every sheet that couldn't be read is offered once, the latest first, as other tabs save" {
  set_time_limit(5m)
  saved = json.encode(small_house())
  tab = open_sheet(small_house())
  tab.click("Files")
  expect download_unreadable(tab) == []
  other = open_tab("/")
  var offered = List<Text>()
  for damaged in ["", saved.replace(`"id":2`, `"id":1`), saved.first_bytes(200), "null"] {
    offered.insert(0, damaged)
    tab.store(:unsent, "sheet", damaged)
    expect download_unreadable(tab) == offered
    other.reload()
    other.click("Start my sheet")
    enter(other, "What did you lose?", "Pew")
    expect download_unreadable(tab) == offered
  }

  tab.store(:unsent, "sheet", "null")
  expect download_unreadable(tab) == offered
}

test "the spreadsheet has every row, room by room" {
  var sheet = house_with_blanks()
  add_receipt(edit sheet, 1, Receipt { date: in_days(-1), amount: 170, quantity: 2 })
  tab = open_sheet(sheet)
  tab.click("Files")
  tab.click("Download a spreadsheet")
  expect tab.downloads()[0].text().replace(`"`, "").lines()[1..] == [
    "Living room,Chair,Furniture,6,4.0,100.00,600.00,40.0,289.68,50.00,160.00,2",
    "Living room,Laptop,Electronics,1,2.0,2000.00,2000.00,40.0,965.63,0.00,300.00,0",
    "Kitchen,Vase, blue,,1,,,,,,,,0",
    "Bedroom,Ring,Jewelry,1,9.0,3000.00,3000.00,0.0,804.69,0.00,0.00,0",
  ]
}

test "the insurer's list has every row, and says what's to follow" {
  tab = open_sheet(house_with_blanks())
  tab.click("Files")
  tab.click("List for your insurer")
  expect tab.is_visible("Cost to replace: $5,600.00")
  expect tab.texts(css("dialog td")).filter(cell => cell != "").join("|")
    == [
      "Living room|Chair|Furniture|6|4|$100.00|$600.00",
      "Living room|Laptop|Electronics|1|2|$2,000.00|$2,000.00",
      "Kitchen|Vase, blue|1|to follow|to follow|to follow",
      "Bedroom|Ring|Jewelry|1|9|$3,000.00|$3,000.00",
    ].join("|")
}

test "a long list prints in full, with its receipts" {
  var sheet = small_house()
  for number in 0..150 { sheet.add(Item { room: "Kitchen", name: "Box {number}" }) }

  add_receipt(edit sheet, 1, Receipt {
    date: day("2027-02-20"),
    amount: 190,
    quantity: 2,
    store: "Oakline",
  })

  tab = open_sheet(sheet)
  tab.click("Files")
  tab.click("List for your insurer")
  tab.set_printing(true)
  expect tab.texts(css("dialog td")).count(cell => cell.starts_with("Box")) == 150
  expect tab.texts(css("dialog li"))
    == ["Chair (Living room): 2 for $190.00 on Feb 20, 2027 at Oakline"]
}

test "the insurer isn't told that a purchase from before the fire was a replacement" {
  var sheet = small_house()
  add_receipt(edit sheet, 1, Receipt { date: day("2023-02-20"), amount: 80 })
  add_receipt(edit sheet, 1, Receipt { date: day("2027-02-20"), amount: 95 })
  add_receipt(edit sheet, 2, Receipt { date: day("2025-02-20"), amount: 1800 })
  tab = open_sheet(sheet)
  tab.click("Files")
  tab.click("Download a spreadsheet")
  rows = tab.downloads()[0].text().replace(`"`, "").lines()
  expect rows[1..].map(row => Text(row.cut_last(',').1 else "")) == ["1", "0", "0"]
  tab.click("List for your insurer")
  expect tab.texts(css("dialog li")) == ["Chair (Living room): 1 for $95.00 on Feb 20, 2027"]
}
