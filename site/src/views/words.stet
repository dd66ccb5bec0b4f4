// How figures are written on the page.
import locale
import ../rules/policy { Usd }

pub fn money(cents: Int) -> Text { locale.money(Usd.units(cents), "USD") }
