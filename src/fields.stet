// The inputs that several routes share, and their limits. Those are only for what a request sends.
// Another program may store any text, so read a row's as a plain Text.
import error
import format
import url
import server/db
import server/http
import server/owned

pub type Name = Text
  where it.char_count() <= 100 and not it.is_blank(),
    "must have 1 to 100 characters, and not be blank"

pub type Description = Text where it.char_count() <= 4000

// ## Lists

// A list's whole query string: the fields of its filter F, and the page's `after` and `limit`.
pub type ListQuery<F> { pub readonly filter: F, pub readonly page: db.PageRequest }

pub data NoFilter is http.Query {}

type Paging = owned.Wanted<1000>

const names_in<Q: http.Query>: List<Str> = format.names_of<Q, http.InQuery>()

// By itself, the library skips a name that it doesn't know, and reads an empty filter as none.
// Either would give a list that looks as if it had been filtered.
pub ListQuery<F: http.Query + http.Input> is http.Input {
  source = :query

  fn read(request: http.Request, _name: Str) -> ListQuery<F> {
    (_, query) = request.target().cut('?')
    for param in url.parse_query(query else "") {
      if names_in<Paging>.has(param.name) { continue }
      if not names_in<F>.has(param.name) { fail refusal(param, "this list doesn't take it") }
      if param.value.is_empty() { fail refusal(param, "it can't be empty") }
    }

    sent = request.any_sent()
    ListQuery { filter: sent.read<F>(), page: sent.read<Paging>().page() }
  }
}

fn refusal(param: url.Param, take reason: error.Sentence) -> error.Error {
  error.with_field(error.bad_request(reason), param.name)
}
