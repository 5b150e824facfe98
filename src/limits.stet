// How much a band or an account may hold. The store takes only literals for a rule's name and its
// message, so those have to spell the number out, and a test keeps them in step with it.
pub data Limit { most: Int, rule: Literal, message: Literal }

pub const students = Limit {
  most: 300,
  rule: "a band has at most 300 students",
  message: "A band can have at most 300 students.",
}

pub const pieces = Limit {
  most: 100,
  rule: "a band has at most 100 pieces",
  message: "A band can have at most 100 pieces.",
}

pub const events = Limit {
  most: 20,
  rule: "a band has at most 20 events",
  message: "A band can have at most 20 events.",
}

pub const listed_pieces = Limit {
  most: 200,
  rule: "a band's events list at most 200 pieces",
  message: "A band's events can list at most 200 pieces between them.",
}

pub const bands = Limit {
  most: 10,
  rule: "an account is in at most 10 bands",
  message: "An account can be in at most 10 bands.",
}

test "each limit's words have its number" {
  for limit in [students, pieces, events, listed_pieces, bands] {
    for words in [limit.rule, limit.message] { expect words.contains("at most {limit.most} ") }
  }
}
