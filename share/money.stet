// Amounts are in whole Argentine pesos. The limit only keeps sums far from overflowing.
pub type Pesos = Int where 0 <= it <= 1_000_000_000_000, "Enter whole pesos, with digits only."

// Writes an amount as it's written in Argentina, whatever the device's language is.
pub fn pesos(amount: Int) -> Text { "$\u{a0}{amount.with_commas().replace(",", ".")}" }

expect pesos(0) == "$\u{a0}0"
expect pesos(1_234_500) == "$\u{a0}1.234.500"
