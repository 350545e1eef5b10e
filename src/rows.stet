// The rows that the server saves. The page never gets one as it is.
import ../share/money { Pesos }

// A form shows the message that follows each `where`.
pub type Name = Text
  where not it.is_blank() and it.char_count() <= 100, "Enter a name of up to 100 characters."

// Something on the owner's menu that a manager can promise, and what it costs the house.
pub data Gesture { name: Name, cost: Pesos, is_offered: Bool = true }
