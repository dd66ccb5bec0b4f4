// Things that most homes have, to save typing and to jog the memory.
import text_search

// `place` is a word in the name of the room where it's usually kept.
pub data Thing { key name: Text, category: Text, place: Text }

fn shelf(place: Str, category: Str, names: Str) -> List<Thing> {
  names.split(',').list().map(name => Thing { name: name.trim(), category, place })
}

const things: List<Thing> = [
  shelf("living", "Furniture", "Sofa, Armchair, Coffee table, Bookcase, TV stand"),
  shelf("living", "Electronics", "Television, Speakers, Game console, Router"),
  shelf("living", "Household", "Lamp, Rug, Curtains, Picture frames, Throw pillows"),
  shelf("living", "Books and toys", "Books, Board games"),
  shelf("living", "Art and collections", "Painting, Records"),
  shelf("kitchen", "Kitchenware", "Pots and pans, Dishes, Knives, Silverware, Drinking glasses"),
  shelf("kitchen", "Appliances", "Refrigerator, Microwave, Coffee maker, Toaster, Blender"),
  shelf("kitchen", "Household", "Pantry food, Spices, Cleaning supplies, Trash can"),
  shelf("dining", "Furniture", "Dining table, Dining chair, Sideboard"),
  shelf("bed", "Furniture", "Mattress, Bed frame, Dresser, Nightstand"),
  shelf("bed", "Bedding and towels", "Sheet set, Pillows, Comforter, Blankets"),
  shelf("bed", "Clothing", "Shirts, Jeans, Shoes, Coat, Sweaters, Socks, Underwear, Dress, Suit"),
  shelf("bed", "Jewelry", "Watch, Ring, Necklace, Earrings"),
  shelf("bed", "Household", "Hangers, Luggage, Mirror"),
  shelf("bath", "Bedding and towels", "Towels, Bath mat, Shower curtain"),
  shelf("bath", "Household", "Toiletries, Makeup, Medicines"),
  shelf("bath", "Appliances", "Hair dryer, Electric toothbrush, Shaver"),
  shelf("office", "Electronics", "Laptop, Monitor, Printer, Tablet, Phone, Chargers"),
  shelf("office", "Furniture", "Desk, Office chair, Filing cabinet"),
  shelf("laundry", "Appliances", "Washer, Dryer, Vacuum, Iron"),
  shelf("play", "Books and toys", "Toys, Stuffed animals, Puzzles, Art supplies"),
  shelf("garage", "Tools", "Hand tools, Drill, Ladder, Lawn mower, Garden tools"),
  shelf("garage", "Sports and hobbies", "Bicycle, Camping gear, Grill"),
  shelf("garage", "Household", "Holiday decorations, Storage bins"),
].flat_map(row => row)

// These only help to guess a category. Suggested, they'd invite listing one thing under two names.
const other_names: List<Thing> = [
  shelf("", "Furniture", "Couch, Couches, Chair, Table, Bed"),
  shelf("", "Electronics", "TV, Computer"),
  shelf("", "Appliances", "Fridge"),
].flat_map(row => row)

pub fn suggestions(typed: Str) -> List<Thing> {
  if typed.is_blank() { return [] }
  things.filter(thing => text_search.contains(" {thing.name}", " {typed.trim()}"))
}

// Only the end of a name counts, since a "desk lamp" is a lamp and a "ring light" isn't a ring.
// Anything after a comma describes the thing, as in "Television, 65 inch".
pub fn guess_category(name: Str) -> Text? {
  subject = singular(name.cut(',').0)
  matches = (things + other_names).filter(thing => subject.ends_with(singular(thing.name)))
  matches.max_by(thing => thing.name.size)?.category
}

// The space in front keeps a match to whole words.
fn singular(name: Str) -> Text {
  folded = text_search.fold(name.trim())
  " {folded.strip_suffix("s") else folded}"
}

// What such a room usually has, and `listed` doesn't yet.
pub fn not_yet_listed(room: Str, listed: [Text]) -> List<Thing> {
  usual = things.filter(thing => text_search.contains(room, thing.place))
  names = listed.map(name => singular(name))
  usual.filter(thing => {
    wanted = singular(thing.name)
    not names.any(name => name.contains(wanted))
  })
}

expect guess_category("Brass desk lamps") == "Household"
expect guess_category("Television, 65 inch") == "Electronics"
expect guess_category(each("", "Ring light", "Box spring")) is none
expect guess_category(each("Couch", "couches", "Chairs", "Table", "Twin bed")) == "Furniture"
expect guess_category(each("TV", "tv, 55 inch", "Computer", "Tablet")) == "Electronics"
expect guess_category(each("Fridge", "Mini fridge")) == "Appliances"
expect guess_category("TV stand") == "Furniture" and guess_category("Table lamp") == "Household"
expect guess_category(each("Turntable", "Computer mouse", "Bed linen")) is none
expect suggestions("tab").map(thing => thing.name) == ["Coffee table", "Dining table", "Tablet"]

expect not_yet_listed("Dining room", ["Oak dining chairs"]).map(thing => thing.name)
  == ["Dining table", "Sideboard"]
