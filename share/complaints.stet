// What a host writes down about a bad evening, and the ways that one can end with no gesture.
import time { Date }

pub table Problem | label: Str {
  steak           | "Steak not as ordered"
  food            | "Other food or wine"
  slow            | "Slow service"
  rude            | "Treated badly"
  reservation     | "Reservation or table"
  bill            | "Wrong bill"
  other           | "Something else"
}

pub type Story = Text
  where not it.is_blank() and it.char_count() <= 2_000, "Write a few words, up to 2,000 characters."

pub type TableNumber = Int where 1 <= it <= 9_999, "Enter the table's number, or leave it blank."

pub data Complaint { day: Date, table_number: TableNumber?, problem: Problem, story: Story }

pub table Closing | label: Str                        | was_real: Bool {
  apology         | "The apology was enough"          | true
  declined        | "The guest wants nothing from us" | true
  unreachable     | "We couldn't reach the guest"     | true
  duplicate       | "Same party as another entry"     | false
  mistake         | "Recorded by mistake"             | false
}
