// The kinds of route. They're those of server/verbs, but they refuse a query name or a body that
// the handler wouldn't read. If that were ignored, a caller could take a real change for a preview.
import error
import json { Json }
import serving
import type_parts
import url
import server/db { Tx }
import server/http { Input }
import server/marks
import server/owned
import server/repeats
import server/row_ids
import server/verbs { Caller, Route, Verbs }

// W is the handler's caller, and `..A` stands for its inputs.
pub inline fn read<W: Caller<Text>, A: record of Input + Fields, R: http.Reply>(
  edit router: http.Router<Text>,
  route: Route<http.Reads, Text, Strict<W, A>, A, R>,
  handler: readonly fn(W, ..A) -> R fails error.Error allowing serving.Reads and marks.DbReads,
) {
  from handler

  router.read<Strict<W, A>, A, R>(route, (strict, ..inputs) => handler(strict.caller, ..inputs))
}

pub inline fn query<W: Caller<Text>, A: record of Input + Fields, R: http.Reply>(
  edit router: http.Router<Text>,
  route: Route<http.Reads, Text, Strict<W, A>, A, R>,
  handler: readonly fn(W, edit Tx, ..A) -> R fails error.Error allowing serving.Reads,
) {
  from handler

  router.query<Strict<W, A>, Tx, A, R>(
    route,
    (strict, tx, ..inputs) => handler(strict.caller, edit tx, ..inputs),
  )
}

pub inline fn change<W: Caller<Text>, A: record of Input + Fields, R: row_ids.Searchable + verbs.Outcome of db.Recorded>(
  edit router: http.Router<Text>,
  route: Route<http.Writes, Text, Strict<W, A>, A, R>,
  handler: pure fn(W, edit Tx, ..A) -> R fails error.Error allowing marks.InTx,
  key: repeats.Use = :optional,
) {
  from handler

  router.change<Strict<W, A>, Tx, A, R>(
    route,
    (strict, tx, ..inputs) => handler(strict.caller, edit tx, ..inputs),
    key,
  )
}

// A caller W who has sent nothing but the inputs A. Since it's a caller, that's checked after W's
// own 401 or 403, but before an idempotency key is looked up or an input is read.
pub check Strict<W, A> { caller: W }

pub Strict<W: Caller<Text>, A: record of Input + Fields> is Caller<Text> {
  checks = W.checks
  role = W.role
  may_write = W.may_write

  fn admit(take by: W.By, given: WholeRequest, edit tx: W.Tx) -> Strict<W, A> {
    sent = given.request.any_sent()
    caller = W.admit(by, read_inputs<W.Given>(sent), edit tx)
    check_query(sent.request, query_names<A>)
    if sent.request.may_write() and not takes_body<A> { check_no_body(sent) }
    Strict { caller }
  }

  fn rank(self) -> Int { @caller.rank() }
}

// The library reads a caller's `given` from the request, and a caller sees nothing else of it.
// Strict has to see names that no input declares, so it asks for the request itself.
pub data WholeRequest { request: http.Request }

// WholeRequest has taken the place of W's own `given`, so this reads that as the library would
// have, a field at a time. Today's callers ask for nothing, but a new one might, such as an id in
// the path.
fn read_inputs<A: record of Input>(sent: http.Sent) -> A {
  A { for part<F> => sent.read<F>(part.name) } catch type_parts.Unmet(_) {
    fail error.bad_request("The request's values don't fit together.")
  }
}

fn check_query(request: http.Request, known: [Text]) {
  (_, sent) = request.target().cut('?')
  for param in url.parse_query(sent else "") {
    if not known.has(param.name) {
      fail error.with_field(
        error.bad_request("isn't a known query name", code: "unknown_name"),
        param.name,
      )
    }
  }
}

data NoFields is Json {}

fn check_no_body(sent: http.Sent) {
  // A body over `max_body` is never read, so it isn't there. The library goes on to give that 413.
  body = sent.body() catch error.Error { status: 500, .. } { return }
  if not body.is_empty() { _ = sent.read<NoFields>() }
}

// ## What a handler's inputs take
// A has a part for each of the handler's inputs, and the type F of that part says where it's read
// from. These loops over the parts run when the program is built, once for each handler.

const takes_body<A: record of Input>: Bool = {
  var found = false
  for _part<F> in A { found = found or F.source is :body }
  found
}

// An input from the query string is a record, with a field for each name. So `list_reports`, which
// takes a Filter and a Paging, accepts Filter's fields, `after` and `limit`.
const query_names<A: record of Input + Fields>: List<Text> = {
  var names = List<Text>()
  for _part<F> in A {
    if F.source is :query { names.extend(F.field_names) }
  }

  names
}

// The names of a record's fields. It's a trait so that Paging can give its own. `query_names` needs
// it of every input, even an Int from the path, so the two `every` blocks cover all other types.
pub trait Fields { const field_names: List<Text> }

// This is inputs.Paging, whose fields are private to the library.
pub owned.Wanted<most> is Fields { field_names = ["after", "limit"] }

every record of Fields is Fields {
  field_names = {
    var names = List<Text>()
    for part in Self { names.push(part.name) }
    names
  }
}

every other type is Fields {
  field_names = []
}
