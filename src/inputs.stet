// What several routes read from a request.
import error
import format
import settings
import time { Date }
import url
import zone { Zone }
import server/http
import server/owned

// A list's `after` and `limit`, from the query string.
pub type Paging = owned.Wanted<100>

// The library skips a parameter that it doesn't know or that's empty, so a slip in a filter would
// list every row. A handler that reads a query takes this first, which refuses a parameter that's
// empty or isn't one of Q's.
pub type StrictQuery<Q> {}

pub StrictQuery<Q: http.Query> is http.Input {
  source = :request
  fn read(request: http.Request, _name: Str) -> StrictQuery<Q> {
    (_, query) = request.target().cut('?')
    for url.Param { name, value } in url.parse_query(query else "") {
      if not names_in<Q>.has(name) { fail invalid(name, "isn't a parameter of this route") }

      // An empty `after` asks for the first page, so that a client can page through a list with one
      // form of request. It's no filter, so it can't let in a row that wasn't asked for.
      if value.is_empty() and name != "after" { fail invalid(name, "is empty") }
    }

    StrictQuery {}
  }
}

const names_in<Q: http.Query>: List<Str> = format.names_of<Q, http.InQuery>()

// The parameters of a list that has filters.
pub data Paged<Filter> { filter: format.Flat<Filter>, paging: format.Flat<Paging> }
pub Paged<Filter: http.Query> is http.Query

// A name, a part number or a reference.
pub type Label = Text where 1 <= it.char_count() <= 100

// An earlier year can only be a typing mistake.
pub type Day = Date where it.year >= 1970, "must be in 1970 or later"

// The date at the depot, whose zone is the setting TIME_ZONE.
pub fn today() -> Date { settings.Given<Zone>.get().to_local(Clock.now()).date }

// Returns the day of something that has already happened, which is today unless one was sent.
pub fn today_or_earlier(field: Str, sent: Day?) -> Date {
  day = sent else return today()
  if day > today() { fail invalid(field, "is in the future") }
  day
}

pub fn invalid(field: Str, reason: Literal) -> error.Error {
  error.with_field(error.bad_request("{reason}"), field)
}
