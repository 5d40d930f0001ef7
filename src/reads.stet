// Adds the routes that read. The library skips a name in the query that no input reads, so a
// misspelled filter would get the unfiltered answer. These routes refuse it. The names that a route
// takes are the fields of its handler's `http.Query` parameters.
import error
import format
import serving
import url
import server/db { Tx }
import server/http { Input, Reply }
import server/marks
import server/verbs { Caller, Verbs }
import ./access { Bearer }

// Use this in place of `router.read`.
pub fn read<W: Caller<Bearer>, A: record of Input + QueryNames, R: Reply>(
  edit router: http.Router<Bearer>,
  route: verbs.Route<http.Reads, Bearer, Strict<W, A>, A, R>,
  handler: exposed fn(W, ..A) -> R fails error.Error allowing marks.InRead,
) {
  from handler

  router.read<Strict<W, A>, A, R>(route, (strict, ..inputs) => handler(strict.caller, ..inputs))
}

// Use this in place of `router.query`.
pub fn query<W: Caller<Bearer>, A: record of Input + QueryNames, R: Reply>(
  edit router: http.Router<Bearer>,
  route: verbs.Route<http.Reads, Bearer, Strict<W, A>, A, R>,
  handler: readonly fn(W, edit Tx, ..A) -> R fails error.Error allowing serving.Reads,
) {
  from handler

  router.query<Strict<W, A>, Tx, A, R>(route, (strict, edit tx, ..inputs) => {
    handler(strict.caller, edit tx, ..inputs)
  })
}

// A handler's caller W, whose query has only names that the handler's inputs A read. The check is
// a caller's so that it comes after the token's and the role's, and before any input is read.
pub type Strict<W, A> { caller: W }

pub Strict<W: Caller<Bearer>, A: record of Input + QueryNames> is Caller<Bearer> {
  checks = W.checks
  role = W.role
  never_refuses = W.never_refuses

  fn enter(by: W.By, request: http.Request) {
    W.enter(by, request)
    check_names(request.target(), names_read_by<A>)
  }

  fn admit(take by: W.By, given: W.Given, edit tx: W.Tx) -> Strict<W, A> {
    Strict { caller: W.admit(by, given, edit tx) }
  }
}

fn check_names(target: Str, known: [Str]) {
  sent = url.parse_query(target.cut('?').1 else "")
  if sent.first_where(param => not known.has(param.name)) is some(unknown) {
    fail error.with_field(error.bad_request("this route doesn't take it"), unknown.name)
  }
}

// The names in the query that one of a handler's inputs reads.
pub trait QueryNames { const names: [Str] }

every http.Query is QueryNames {
  names = format.names_of<Self, http.InQuery>()
}

every other type is QueryNames {
  names = []
}

const names_read_by<A: record of Input + QueryNames>: [Str] = {
  var names = List<Str>()
  for _<F> in A { names.extend(F.names) }
  names
}
