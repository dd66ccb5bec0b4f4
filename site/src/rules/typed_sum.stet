import ./policy { Dollars, Usd }

// A sum of money as people type it or paste it from a store's page, such as "$1,299.99".
pub data TypedSum { dollars: Dollars }

pub TypedSum is Shown, FromText {
  misfit = "must be an amount such as 1,299.99"

  // The grid sorts by this text, reading its digits as numbers, so it can't have commas.
  fn text(self) -> Text { "{@dollars}".replace(".00", "") }

  fn read(text: Str) -> TypedSum? {
    number = (text.trim().strip_prefix("$") else text).trim()
    (whole, fraction) = number.cut('.')

    // "12,50" may mean twelve and a half, so it mustn't be read as 1,250.
    if whole.split(',').list()[1..].any(group => group.size != 3) { return none }
    digits = whole.replace(",", "")
    amount = try Usd.read(if fraction is some(cents) { "{digits}.{cents}" } else { digits })
    TypedSum { dollars: try Dollars.of(amount) }
  }
}

pub fn as_typed(amount: Dollars?) -> TypedSum? { TypedSum { dollars: try amount } }

test "a sum reads back" (sum: TypedSum) { expect TypedSum.read("{sum}") == sum }

expect TypedSum.read(" $1,299.99 ") == as_typed(1299.99)
expect TypedSum.read("12.5") == as_typed(12.50)
expect TypedSum.read(each("", "$", "12,50", "-4", "1.234", "1.200,50", "ten", "100000000")) is none
