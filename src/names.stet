// The names that planners and the shore feed give to things.

// A name for people to read.
pub type Label = Text
  where not it.is_blank() and it.char_count() <= 100, "must have 1 to 100 characters"

const route_letters = ascii_set("abcdefghijklmnopqrstuvwxyz0123456789-")

// A voyage gets a forecast only if the two spell their route alike, so there's no upper case.
pub type RouteName = Text
  where 1 <= it.size <= 100 and it.bytes.all(byte => route_letters.has(byte)),
    "must have 1 to 100 lower-case letters, digits and hyphens"
