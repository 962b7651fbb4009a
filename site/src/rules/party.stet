// The three parties that may turn up. Each needs a cutting plan of its own.
pub table Party | guests: Size | word: Str {
  three         | 3            | "three"
  four          | 4            | "four"
  six           | 6            | "six"
}

// The smallest amount that all three parties can share equally.
pub const common_multiple = 12

claim every party: Party { common_multiple % party.guests == 0 }
