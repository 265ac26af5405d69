// Writes amounts for refusals and the history, as the page does for a reader of English.
import ./report { Money }
import ./state { Currency }

table symbol(currency: Currency) -> Str {
  :usd => "$"
  :eur => "€"
  :gbp => "£"
  :cad => "CA$"
  :aud => "A$"
  :nzd => "NZ$"
  :chf => "CHF "
  :inr => "₹"
}

pub fn written(amount: Money, currency: Currency) -> Text {
  require amount >= 0

  "{symbol(currency)}{(amount.units / 100).with_commas()}.{(amount.units % 100).zero_pad(2)}"
}

expect written(0, :usd) == "$0.00"
expect written(1_062_000.05, :eur) == "€1,062,000.05"
