// What several routes read from a request.
import server/owned

// A list's `after` and `limit`, from the query string.
pub type Paging = owned.Wanted<100>

// A name, a part number or a reference.
pub type Label = Text where 1 <= it.char_count() <= 100
