// The six members who bring disputes.

// `engraved` is the name that fits on the trophy.
pub table Member | title: Str     | engraved: Str | known_as: Str {
  pargeter       | "Mrs Pargeter" | "PARGETER"    | "Eighty-six, and forgets nothing"
  blount         | "Major Blount" | "BLOUNT"      | "Catering Corps, retired"
  thrupp         | "Lady Thrupp"  | "THRUPP"      | "Owns the freehold, and mentions it"
  okafor         | "Mr Okafor"    | "OKAFOR"      | "Forty years in conveyancing"
  nair           | "Dr Nair"      | "NAIR"        | "Brings her own callipers"
  kevin          | "Young Kevin"  | "KEVIN"       | "The junior section, aged fifty-eight"
}
