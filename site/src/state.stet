// The sheet that's showing, and the one way to change it.
import json
import locale
import storage
import time { Date }
import extra/undo
import ./rules/estimate as estimates
import ./rules/example { example_sheet }
import ./rules/lines { by_room, lines_of }
import ./rules/risks { risks_of }
import ./rules/sheet { Sheet }
import ./rules/standing { standing_of }

// This area outlasts a browser that's killed, and nobody should have to type such a list twice.
live saved = storage.slot("sheet", Sheet(), area: :unsent, on.outside_change: @history.clear())
var history = undo.History<Sheet>.new(max_steps: 100)

// While the example is open it takes every change, so it can't touch the family's own sheet.
var example: Sheet? = none
pub var today = local_today()

// This counts the calls of `swap_to`. After each, a row's id may belong to another sheet's row.
pub var swaps = 0

pub live sheet = @example else @saved.value
pub live estimate = estimates.estimate(@sheet.items, @sheet.policy, @today)
pub live rows = @estimate.rows()
pub live lines = lines_of(@sheet, @rows)
pub live lines_by_room = by_room(@lines, @sheet.rooms)
pub live standing = standing_of(@sheet, @estimate, @today)
pub live risks = risks_of(@sheet, @estimate, @today)
pub live is_example = @example is not none
pub live can_undo = @history.can_undo()
pub live can_redo = @history.can_redo()
pub live is_unreadable = @saved.is_unreadable
pub live is_unsaved = @saved.has_failed
pub live has_own_sheet = @saved.found is not none
pub live has_begun = @is_example or @has_own_sheet

// Proofs can't follow live values, so the page tests check after each event that these are joined
// up as the proofs suppose.
tested claim @lines_by_room.size == @sheet.items.size
  and @lines_by_room.sum(line => line.first?.units else 0) == @estimate.paid.first
  and @lines_by_room.sum(line => line.claimable?.units else 0) == @estimate.paid.claimable
  and @lines_by_room.sum(line => line.recoverable?.units else 0) == @estimate.paid.recoverable

// Each call is one step for Undo.
pub fn change(make_change: pure fn(edit Sheet)) {
  before = copy @sheet
  if edit @example is some(shown) { make_change(edit shown) } else { @saved.change(make_change) }
  if @sheet != before { @history.record(before) }
}

pub fn undo_change() {
  var earlier = copy @sheet
  if @history.undo(edit earlier) { swap_to(:version(earlier)) }
}

pub fn redo_change() {
  var later = copy @sheet
  if @history.redo(edit later) { swap_to(:version(later)) }
}

pub fn open_example() { swap_to(:example) }

pub fn open_own_sheet() { swap_to(:own_sheet) }

pub fn replace_own_sheet(replacement: Sheet) { swap_to(:replacement(replacement)) }

// These are the ways that another whole sheet takes the place of the one that's showing.
type Swap = version(Sheet) | example | own_sheet | replacement(Sheet)

fn swap_to(next: Swap) {
  @swaps += 1
  match next {
    :version(version) => if @is_example { @example = version } else { @saved.set(version) }
    :example => {
      @example = example_sheet(@today)
      @history.clear()
    }
    :own_sheet => show_own_sheet()
    :replacement(replacement) => {
      show_own_sheet()
      change(own => own = copy replacement)
    }
  }
}

// A family that has no sheet yet gets an empty one.
fn show_own_sheet() {
  if @is_example { @history.clear() }
  @example = none
  if @saved.found is none { @saved.set(Sheet()) }
}

// The saved texts that can't be read, the latest first. The slot leaves one where it is until the
// next save, and then keeps it as "sheet.unread", or else "sheet.unread.2" and so on.
pub fn unreadable_sheets() -> List<Text> {
  keys = Storage.keys(:unsent).filter(key => key.starts_with("sheet.unread"))
  var texts = keys.sorted_by(key => key.size).filter_map(key => Storage.get(:unsent, key))
  if Storage.get(:unsent, "sheet") is some(text) and json.try_decode<Sheet>(text) is none {
    texts.push_unique(text)
  }

  texts.reversed()
}

fn local_today() -> Date { locale.local_date(Clock.now()) else time.date(Clock.now()) }

// A deadline can pass while the page is open.
task follow_the_date {
  loop {
    await sleep(1m)
    now = local_today()
    if now != @today { @today = now }
  }
}
