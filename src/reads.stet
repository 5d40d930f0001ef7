// Adds the routes that read. The library skips a name in the query that no input reads, so a
// misspelled filter would get the unfiltered answer, as would one that's sent in a body. These
// routes refuse both. The names that a route takes are the fields of its handler's `http.Query`
// parameters.
import error
import format
import serving
import url
import server/db { Tx }
import server/http { Input, Reply }
import server/marks
import server/verbs { Caller, Verbs }
import ./access { Bearer }

// Use this in place of `router.read`.
pub fn read<W: Caller<Bearer>, A: record of Input + QueryNames, R: Reply>(
  edit router: http.Router<Bearer>,
  route: verbs.Route<http.Reads, Bearer, Strict<W, A>, A, R>,
  handler: exposed fn(W, ..A) -> R fails error.Error allowing marks.InRead,
) {
  from handler

  router.read<Strict<W, A>, A, R>(route, (strict, ..inputs) => handler(strict.caller, ..inputs))
}

// Use this in place of `router.query`.
pub fn query<W: Caller<Bearer>, A: record of Input + QueryNames, R: Reply>(
  edit router: http.Router<Bearer>,
  route: verbs.Route<http.Reads, Bearer, Strict<W, A>, A, R>,
  handler: readonly fn(W, edit Tx, ..A) -> R fails error.Error allowing serving.Reads,
) {
  from handler

  router.query<Strict<W, A>, Tx, A, R>(route, (strict, edit tx, ..inputs) => {
    handler(strict.caller, edit tx, ..inputs)
  })
}

// A handler's caller W, who sent no body, and whose query has only names that the handler's inputs
// A read. The checks are a caller's so that they come after the token's and the role's, and before
// any input is read.
pub type Strict<W, A> { caller: W }

pub Strict<W: Caller<Bearer>, A: record of Input + QueryNames> is Caller<Bearer> {
  checks = W.checks
  role = W.role
  never_refuses = W.never_refuses

  fn enter(by: W.By, request: http.Request) {
    W.enter(by, request)
    check_names(request.target(), names_read_by<A>)
    if not has_empty_body(request) {
      fail error.bad_request("a GET takes no body, since filters go in the query")
    }
  }

  fn admit(take by: W.By, given: W.Given, edit tx: W.Tx) -> Strict<W, A> {
    Strict { caller: W.admit(by, given, edit tx) }
  }
}

fn check_names(target: Str, known: [Str]) {
  sent = url.parse_query(target.cut('?').1 else "")
  if sent.first_where(param => not known.has(param.name)) is some(unknown) {
    fail error.with_field(error.bad_request("this route doesn't take it"), unknown.name)
  }
}

// A body that comes in chunks has to be read to see if it's empty. The server has waited for it,
// unless it's over `max_body`, and then asking for it here fails with 500.
fn has_empty_body(request: http.Request) -> Bool {
  if not request.has_body() { return true }
  request.any_sent().body().is_empty() catch error.Error { status: 500, .. } { false }
}

// The names in the query that one of a handler's inputs reads.
pub trait QueryNames { const names: [Str] }

every http.Query is QueryNames {
  names = format.names_of<Self, http.InQuery>()
}

every other type is QueryNames {
  names = []
}

const names_read_by<A: record of Input + QueryNames>: [Str] = {
  var names = List<Str>()
  for _<F> in A { names.extend(F.names) }
  names
}
