// The inputs that several routes share, and their limits.
import server/owned

pub type Name = Text
  where it.char_count() <= 100 and not it.is_blank(),
    "must have 1 to 100 characters, and not be blank"

pub type Description = Text where it.char_count() <= 4000

// Reads a list's `after` and `limit` from the query string.
pub type Paging = owned.Wanted<1000>
