// Everything that the family has entered, and the ways to change it. This is what's saved.
import json { Json }
import text_search
import time { Date }
import ./item { Item, Receipt }
import ./ledger { KeptRequest, Ledger, Request }
import ./policy { Category, Policy }
import ./valuation { timing_of }
import ./wording { with_row }

pub type Sheet {
  pub policy: Policy,
  pub readonly rooms: List<Text>,
  pub readonly items: List<Item>,
  pub ledger: Ledger = Ledger(),
  next_id: Int,
}
  // No row is hidden in a room that the page doesn't show.
  // allow(slow-guard): A house has a few dozen rooms at most.
  claim every item in @items { @rooms.has(item.room) }
  // The estimate settles spare cents by id, so no two rows may share one.
  // allow(slow-guard): A house has a few thousand rows, and this only compares their ids.
  claim every later in 0..@items.size {
    every earlier in 0..later { @items[earlier].id != @items[later].id }
  }
  claim every item in @items { item.id < @next_id }

pub Sheet is Json

pub fn Sheet.new() -> Sheet {
  Sheet { policy: Policy {}, rooms: ["Living room", "Kitchen", "Bedroom"], items: [], next_id: 1 }
}

pub fn Sheet.cost(self) -> Int { @items.sum(item => item.cost()) }

fn Sheet.find(self, id: Int) -> Size? { @items.find_where(item => item.id == id) }

pub fn Sheet.item(self, id: Int) -> Item? {
  claim if result is some(found) {
    found.id == id and @items.has(found)
  } else {
    every item in @items { item.id != id }
  }

  @items[try @find(id)]
}

// Gives the row an id, which is returned, and adds its room if that's new.
pub fn Sheet.add(edit self, item: Item) -> ignorable Int {
  claim @ledger == old @ledger
  claim @items == old @items + [Item { ..item, id: result }] and @policy == old @policy

  @insert(@items.size, item)
}

fn Sheet.insert(edit self, at: Size, item: Item) -> Int {
  require at <= @items.size
  claim @ledger == old @ledger
  claim @items == (old @items)[..at] + [Item { ..item, id: result }] + (old @items)[at..]
  claim @policy == old @policy

  if not @rooms.has(item.room) { @rooms.push(item.room) }
  @items.insert(at, Item { ..item, id: @next_id })
  @next_id += 1
  @next_id - 1
}

// Replaces the row that has this one's id, unless it has gone.
pub fn Sheet.update(edit self, item: Item) {
  claim @ledger == old @ledger
  claim @items.size == old @items.size
  claim @items == with_row(old @items, item) and @policy == old @policy

  at = @find(item.id) else return
  if not @rooms.has(item.room) { @rooms.push(item.room) }
  @items[at] = item
}

// A copy goes under its original, or at the end of another room. It gets no receipts, since one
// purchase mustn't be claimed twice, nor anything that the insurer agreed for the original alone.
pub fn Sheet.duplicate(edit self, id: Int, room: Str? = none) -> ignorable Int? {
  claim @ledger == old @ledger
  claim every item in @items { item.receipts.is_empty() or (old @items).has(item) }
  claim @policy == old @policy

  // It adds just one row, and leaves the others alone.
  claim if old @item(id) is some(original) {
    result is some(new_id)
      and @items.filter(item => item.id != new_id) == old @items
      and @items.has(Item {
        id: new_id,
        room: room else original.room,
        name: original.name,
        category: original.category,
        quantity: original.quantity,
        age: original.age,
        price: original.price,
      })
  } else {
    result is none and identical(self, old self)
  }

  at = try @find(id)
  var twin = Item {
    ..@items[at],
    receipts: [],
    agreed_wear: none,
    agreed_value: none,
    extended_to: none,
  }

  if room is some(other) and other != twin.room {
    twin.room = other
    return @add(twin)
  }

  @insert(at + 1, twin)
}

pub fn Sheet.remove(edit self, ids: [Int]) {
  claim @ledger == old @ledger
  claim @items == (old @items).filter(item => not ids.has(item.id)) and @policy == old @policy

  @items.retain(item => not ids.has(item.id))
}

// True if the next request would have this receipt of `item`'s.
pub fn Sheet.is_to_send(self, receipt: Receipt, item: Item) -> Bool {
  claim result == wording.is_to_send(receipt, item, self)

  @ledger.sent_on(receipt) is none and timing_of(receipt, item, @policy) == :in_time
}

// Keeps the request, and marks each receipt that was to be sent as being in it.
pub fn Sheet.keep_request(edit self, request: Request, sent_on: Date) {
  claim @policy == old @policy and @ledger.payments == old @ledger.payments
  claim @ledger.requests.last() is some(kept)
    and @ledger.requests == old @ledger.requests + [KeptRequest { id: kept.id, sent_on, request }]
    and @items == wording.marked(kept.id, old self)

  before = copy self
  id = @ledger.keep(request, sent_on)
  @items = before.items.map(item => Item {
    ..item,
    receipts: item.receipts.map(receipt => {
      if before.is_to_send(receipt, item) { Receipt { ..receipt, request: id } } else { receipt }
    }),
  })
}

// A room or a category needs a name that can be told from the others.
pub fn is_free_name(name: Str, taken: [Text]) -> Bool {
  claim if result { not taken.has(name) }

  not name.is_blank()
    and not taken.any(other => other == name or text_search.equals_no_case(other, name))
}

pub fn Sheet.add_room(edit self, name: Str) {
  if is_free_name(name, @rooms) { @rooms.push(name) }
}

pub fn Sheet.rename_room(edit self, from: Str, to: Str) {
  claim @ledger == old @ledger

  // Every row stays, and only its room can change.
  claim @policy == old @policy and @items.size == old @items.size
  claim every at, item in old @items { Item { ..@items[at], room: item.room } == item }

  if not is_free_name(to, @rooms.filter(room => room != from)) { return }
  @rooms = @rooms.map(room => renamed(room, from, to))
  @items = @items.map(item => Item { ..item, room: renamed(item.room, from, to) })
}

fn renamed(name: Str, from: Str, to: Str) -> Text {
  if name == from { to } else { name }
}

// A room that still has rows stays.
pub fn Sheet.remove_room(edit self, name: Str) {
  claim @ledger == old @ledger
  claim @items == old @items and @policy == old @policy

  if @items.all(item => item.room != name) { @rooms.retain(room => room != name) }
}

pub fn Sheet.add_category(edit self, name: Str) {
  claim @ledger == old @ledger
  claim if old @policy.applies_every_category() { @policy.applies_every_category() }

  if is_free_name(name, @policy.category_names()) { @policy.categories.push(Category { name }) }
}

pub fn Sheet.rename_category(edit self, from: Str, to: Str) {
  claim @ledger == old @ledger

  // Every row stays, and every limit and rate of wear.
  claim @items.size == old @items.size and @policy.categories.size == old @policy.categories.size
  claim every at, item in old @items { Item { ..@items[at], category: item.category } == item }
  claim every at, category in old @policy.categories {
    Category { ..@policy.categories[at], name: category.name } == category
  }

  claim @policy == Policy { ..old @policy, categories: @policy.categories }
  claim if old @policy.applies_every_category() { @policy.applies_every_category() }

  // A row that had a category is still under that one's limit and rate of wear.
  claim every at, item in old @items {
    if old @policy.find_category(item.category) is some(place) {
      @policy.find_category(@items[at].category) == place
    }
  }

  at = @policy.find_category(from) else return
  if not is_free_name(to, @policy.category_names().filter(name => name != from)) { return }
  @policy.categories[at].name = to
  @items = @items.map(item => Item { ..item, category: renamed(item.category, from, to) })
}

// Its rows stay, and need a category again.
pub fn Sheet.remove_category(edit self, name: Str) {
  claim @ledger == old @ledger
  claim @items.size == old @items.size
  claim every at, item in old @items {
    @items[at] == if item.category == name { Item { ..item, category: "" } } else { item }
  }

  claim @policy.categories == (old @policy.categories).filter(category => category.name != name)
  claim @policy == Policy { ..old @policy, categories: @policy.categories }
  claim if old @policy.applies_every_category() { @policy.applies_every_category() }

  @policy.categories.retain(category => category.name != name)
  @items = @items.map(item => Item { ..item, category: renamed(item.category, name, "") })
}
