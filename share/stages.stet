// How far an apology has come. It's worked out from the book each time, and is never saved.
pub table Stage | label: Str     | tone: Literal {
  to_call       | "To call"      | "danger"
  calling       | "Being called" | "warning"
  promised      | "Promised"     | "promised"
  lapsed        | "Lapsed"       | "lapsed"
  honored       | "Honored"      | "honored"
  won_back      | "Won back"     | "success"
  closed        | "No gesture"   | "closed"
}
