// How many days a promise lasts.
pub type Lifetime = Int where 21 <= it <= 365, "Enter from 21 to 365 days."
