// Which category a person means by what they've typed.
import text_search

// Returns one of `names`. A whole name comes before the start of another, and capitals matter only
// between names that differ in nothing else, which a backup may have.
pub fn category_named(typed: Str, names: [Text]) -> Text? {
  claim (result is none)
    == (typed.is_blank() or every name in names {
      name != typed and not is_whole(typed, name) and not is_start(typed, name)
    })

  claim if result is some(found) {
    if names.has(typed) {
      found == typed
    } else if names.any(name => is_whole(typed, name)) {
      names.has(found) and is_whole(typed, found)
    } else {
      any at, name in names {
        name == found
          and is_start(typed, name)
          and every earlier in 0..at { not is_start(typed, names[earlier]) }
      }
    }
  }

  if typed.is_blank() { return none }
  if names.has(typed) { return typed }
  if names.find_where(name => is_whole(typed, name)) is some(at) { return names[at] }
  names[try names.find_where(name => is_start(typed, name))]
}

fn is_whole(typed: Str, name: Str) -> Bool { text_search.equals_no_case(name.trim(), typed.trim()) }

fn is_start(typed: Str, name: Str) -> Bool {
  text_search.equals_no_case(name.first_chars(typed.char_count()), typed)
}

const sample: List<Text> = ["Artwork", "Art and collections", "Art", "ART", "Électronique", "Cafe"]

test category_named {
  "art", sample         => "Art"
  "ART", sample         => "ART"
  " Art ", sample       => "Art"
  "ar", sample          => "Artwork"
  "art a", sample       => "Art and collections"
  "éLEC", sample        => "Électronique"
  "Café", sample        => none
  "collections", sample => none
  "Artworks", sample    => none
  "", sample            => none
  "Art", []             => none
}
