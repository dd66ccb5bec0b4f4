// The terms that a family copies from their policy.
import fields
import json { Json }
import time { Date }
import ./amounts { Cents }

pub type Usd = Decimal(2)

// The bound keeps every total far from overflowing.
pub type Dollars = Usd where 0 <= it <= 99_999_999, "must be from $0 to $99,999,999"
pub type Percent = Int where 0 <= it <= 100, "must be from 0 to 100"

pub fn cents(amount: Dollars?) -> Cents? {
  claim if amount is some(dollars) { result == dollars.units } else { result is none }

  (try amount).units
}

pub data Category { name: Text, yearly_wear: Percent = 10, limit: Dollars? = none }
pub Category is Json
pub Category is fields.Fields

pub data Policy {
  family: Text = "",
  claim_number: Text = "",
  deductible: Dollars? = none,
  overall_limit: Dollars? = none,
  // If this is false, the policy pays "actual cash value", and wear is never paid back.
  pays_replacement: Bool = true,
  max_wear: Percent = 80,
  categories: List<Category> = usual_categories,
  fire_date: Date? = none,
  list_due: Date? = none,
  is_list_sent: Bool = false,
  list_sent_on: Date? = none,  // A list that's sent but has no day counts as sent long ago.
  replace_by: Date? = none,
}

pub Policy is Json

// These rates are only somewhere to start. Each insurer has a schedule of its own.
const usual_categories: List<Category> = [
  Category { name: "Appliances", yearly_wear: 8 },
  Category { name: "Art and collections", yearly_wear: 0 },
  Category { name: "Bedding and towels", yearly_wear: 15 },
  Category { name: "Books and toys", yearly_wear: 10 },
  Category { name: "Clothing", yearly_wear: 20 },
  Category { name: "Electronics", yearly_wear: 15 },
  Category { name: "Furniture", yearly_wear: 7 },
  Category { name: "Household", yearly_wear: 10 },
  Category { name: "Jewelry", yearly_wear: 0 },
  Category { name: "Kitchenware", yearly_wear: 8 },
  Category { name: "Sports and hobbies", yearly_wear: 10 },
  Category { name: "Tools", yearly_wear: 5 },
  Category { name: "Work equipment", yearly_wear: 15 },
]

// Returns the category's place in `categories`.
pub fn Policy.find_category(self, name: Str) -> Size? {
  claim if result is some(at) {
    at < @categories.size
      and @categories[at].name == name
      and every earlier in 0..at { @categories[earlier].name != name }
  } else {
    every category in @categories { category.name != name }
  }

  @categories.find_where(category => category.name == name)
}

// True if a row that names a category comes under that one's limit and rate of wear, and not
// another's. It isn't a claim on the type, since a sheet that was saved without it has to open.
pub spec fn Policy.applies_every_category(self) -> Bool {
  every at, category in @categories { @find_category(category.name) == at }
}

pub fn Policy.category(self, name: Str) -> Category? { @categories[try @find_category(name)] }

pub fn Policy.category_names(self) -> List<Text> { @categories.map(category => category.name) }

pub fn Policy.mark_list(edit self, is_sent: Bool, today: Date) {
  claim self == Policy { ..old self, is_list_sent: is_sent, list_sent_on: @list_sent_on }
  claim if is_sent and not old @is_list_sent { @list_sent_on == today }

  if is_sent == @is_list_sent { return }
  @is_list_sent = is_sent
  @list_sent_on = if is_sent { today } else { none }
}

pub fn Policy.date_list(edit self, day: Date?, today: Date) {
  claim if old @is_list_sent and (day else today) <= today {
    self == Policy { ..old self, list_sent_on: day }
  } else {
    self == old self
  }

  if @is_list_sent and (day else today) <= today { @list_sent_on = day }
}
