// How figures are written on the page.
import locale
import ../rules/policy { Usd }

pub fn money(cents: Int) -> Text { locale.money(Usd.units(cents), "USD") }

// Leaves off a fraction that's zero, as people do.
pub fn tenths(count: Int) -> Text {
  if count % 10 == 0 { "{count / 10}" } else { "{count / 10}.{count % 10}" }
}

pub fn name_of(name: Str) -> Text {
  if name.is_blank() { "Unnamed item" } else { name }
}
