import test_tabs { BrowserTab, css }
import ../rules/samples { small_house }
import ./helpers { enter, figures, go_to_screen, open_sheet }

with test_tabs

fn open_policy() -> BrowserTab {
  tab = open_sheet(small_house())
  go_to_screen(tab, "Policy")
  tab
}

test "each term of coverage changes the estimate" {
  tab = open_policy()
  enter(tab, "Deductible", "$1,000")
  expect figures(tab) == ["$1,560.00", "$0.00", "$540.00", "$3,500.00"]
  enter(tab, "Most that wear can take", "30")
  expect figures(tab) == ["$1,820.00", "$0.00", "$280.00", "$3,500.00"]
  enter(tab, "Overall limit", "1900")
  expect figures(tab) == ["$1,820.00", "$0.00", "$80.00", "$3,700.00"]
  tab.click("My policy pays replacement cost")
  expect figures(tab) == ["$1,820.00", "$0.00", "$0.00", "$3,780.00"]
}

test "a term that's mistyped keeps its old value" {
  tab = open_policy()
  enter(tab, "Deductible", "lots")
  enter(tab, "Limit for Jewelry", "-5")
  enter(tab, "Yearly wear for Furniture", "101")
  go_to_screen(tab, "Belongings")
  expect figures(tab)[0] == "$2,060.00"
}

test "a term counts if the person leaves the screen without pressing Enter" {
  tab = open_policy()
  tab.type("Deductible", "0")
  go_to_screen(tab, "Belongings")
  expect figures(tab)[0] == "$2,560.00"
}

test "a blank limit is no limit, and a limit of zero pays nothing" {
  tab = open_policy()
  enter(tab, "Limit for Jewelry", "")
  expect figures(tab)[0] == "$4,060.00"
  enter(tab, "Limit for Jewelry", "0")
  enter(tab, "Yearly wear for Furniture", "5")
  expect figures(tab)[0] == "$1,180.00"
}

test "categories are added, renamed and removed" {
  tab = open_policy()
  tab.click("Add a category")
  enter(tab, "Name", "Rugs")
  tab.click("Jewelry")
  enter(tab, "Name", "Valuables")
  expect figures(tab)[0] == "$2,060.00"
  tab.click("Furniture")
  tab.click("Remove from 1 row")
  expect tab.texts(css("td button")) == ["Electronics", "Valuables", "Rugs"]
  go_to_screen(tab, "Belongings")
  expect tab.texts(css("td .missing")) == ["Add category"] and figures(tab)[0] == "$1,700.00"
}

test "a deadline is typed, or counted from the fire" {
  tab = open_policy()
  enter(tab, "Replace things by", "2026-12-31")
  expect figures(tab)[2] == "$0.00" and tab.is_visible("That's before the fire.")
  tab.click("Fire + 180 days")
  expect tab.value("Replace things by") == "2027-06-30" and figures(tab)[2] == "$540.00"
  enter(tab, "Send the list by", "")
  tab.reload()
  go_to_screen(tab, "Policy")
  expect tab.value("Send the list by") == ""
  enter(tab, "Replace things by", "0020-01-01")
  tab.focus("Deductible")
  expect tab.value("Replace things by") == "2027-06-30" and figures(tab)[2] == "$540.00"
}

test "the list's deadline is remembered until it's marked as sent" {
  tab = open_policy()
  enter(tab, "Overall limit", "")
  tab.click("Fire + 60 days")
  expect tab.value("Send the list by") == "2027-03-02" and tab.texts(css(".top .missing")) == ["2"]
  tab.click("The list has been sent")
  expect tab.texts(css(".top .missing")) == ["1"]
}

test "the names and the day of the fire reach the printed list" {
  tab = open_policy()
  enter(tab, "Day of the fire", "2026-11-05")
  enter(tab, "Your name", "The Lees")
  enter(tab, "Claim number", "A-7")
  tab.click("Files")
  tab.click("List for your insurer")
  expect tab.texts(css(".facts span")) == ["The Lees", "Claim A-7", "Fire on Nov 5, 2026"]
}
