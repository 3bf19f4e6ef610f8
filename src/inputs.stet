// What several routes read from a request.
import unicode
import server/owned

pub type Name = Text
  where it.char_count() <= 100 and not unicode.trim(it).is_empty(),
    "must have 1 to 100 characters, and can't be blank"

// The database refuses a name with a NUL in it. A preview never sends it one, and has to refuse
// what its rack would.
pub type Label = Name where not it.contains("\u{0}"), "can't have a NUL in it"

// A list's `after` and `limit`, from the query string.
pub type Paging = owned.Wanted<500>
