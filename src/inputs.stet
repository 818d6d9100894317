// What several routes read from a request.
import error
import settings
import time { Date }
import zone { Zone }
import server/owned

// A list's `after` and `limit`, from the query string.
pub type Paging = owned.Wanted<100>

// A name, a part number or a reference.
pub type Label = Text where 1 <= it.char_count() <= 100

// An earlier year can only be a typing mistake.
pub type Day = Date where it.year >= 1970, "must be in 1970 or later"

// The date at the depot, whose zone is the setting TIME_ZONE.
pub fn today() -> Date { settings.Given<Zone>.get().to_local(Clock.now()).date }

// Returns the day of something that has already happened, which is today unless one was sent.
pub fn today_or_earlier(field: Str, sent: Day?) -> Date {
  day = sent else return today()
  if day > today() { fail invalid(field, "is in the future") }
  day
}

pub fn invalid(field: Str, reason: Literal) -> error.Error {
  error.with_field(error.bad_request("{reason}"), field)
}
