// Puts the server's report into words.
import locale
import ../../src/estates { ShownEstate }
import ../../src/report { Money }

pub fn money(estate: ShownEstate, amount: Money) -> Text {
  locale.money(amount, estate.details.currency.name.upper_ascii())
}
