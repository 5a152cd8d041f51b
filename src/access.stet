// Who is calling, and which rows they may reach. Everyone who is signed in may read about the
// cleanup, so the roles only differ in what they may change.

import error
import json { Json }
import keys
import sql { Row }
import server/auth
import server/db { Tx }
import server/http { SignedIn, Staff }
import server/row
import server/row_ids
import server/tables
import server/verbs

// ## Callers

// In order of rank, since the library knows a role by its number.
pub type Role = landowner | lead | inspector | manager
pub Role is Json
pub Role is Row

pub type Viewer = SignedIn<Text>
pub type Worker = verbs.HasRole<Text, 1>     // Anyone but the landowner
pub type Inspector = verbs.HasRole<Text, 2>  // Or a manager
pub type Manager = Staff<Text>

// Someone who speaks for a crew. A higher role doesn't.
pub check Lead { pub readonly crew_id: Int }

pub Lead is verbs.Caller<Text> {
  checks = ["lead"]
  fn admit(take by: SignedIn<Text>, _given: (), edit tx: Tx) -> Lead {
    crew_id = tx.one<Int>(
      "select crew_id from {Accounts.readable(by.owner())} where crew_id is not null"
    ) else fail error.forbidden("Only a crew's lead can do this.")
    Lead { crew_id }
  }
}

// The first migration adds this account, which is a manager's.
const admin_id: Str = "1"

data TokenOwner is Row { id: Int, role: Role }

// The first manager's token is a setting. Every other is stored, as its hash.
pub fn sign_in(request: http.SignInRequest, admin_token: keys.Key) -> auth.SignIn<Text> {
  proof = auth.verify_key("ADMIN_TOKEN", request.bearer(), admin_token) catch e {
    return auth.key_unavailable(e)
  }

  if proof is not none {
    return auth.by_proof_lookup(proof, _ => :found(copy admin_id, Int(Role.manager)))
  }

  auth.by_hash(request.bearer(), hash => {
    owner = Accounts.whole().find_by_token<TokenOwner>("token_hash", hash) else return :unknown
    :found("{owner.id}", Int(owner.role))
  })
}

// ## Turns
// The cleanup's tables can only be written through a Turn, which one transaction has at a time.
// Take it before reading what the change depends on. Serializable transactions would do too, but a
// redraw reads so much that busy crews could make it start over without end.

pub check Turn {}

type Turns {}
Turns is tables.Shared { name = "turn" }

pub fn take_turn(edit tx: Tx) -> Turn {
  _ = row.required(tx.one<Int>("select id from {Turns.rows()} for update"))
  Turn {}
}

// ## Tables

pub type Accounts {}

Accounts is tables.OfMember {
  name = "account"
  member_column = "id"
}

pub fn accounts(manager: Manager) -> sql.Writable<Accounts, sql.Everyone> {
  Accounts.whole().for_staff(manager)
}

pub type Crews {}
Crews is tables.Shared { name = "crew" }

pub Crews is row_ids.Table {
  Key = Int
  fn column() -> row_ids.Column { Crews.whole().ids_in("id") }
}

pub fn crews() -> sql.Rows<Crews> { Crews.rows().read_only() }

pub fn Turn.crews(self) -> sql.Writable<Crews, sql.Everyone> { Crews.rows() }

pub type Trainings {}
Trainings is tables.Shared { name = "training" }

pub fn training() -> sql.Rows<Trainings> { Trainings.rows().read_only() }

pub fn Turn.training(self) -> sql.Writable<Trainings, sql.Everyone> { Trainings.rows() }

pub type Sites {}
Sites is tables.Shared { name = "site" }

pub fn site() -> sql.Rows<Sites> { Sites.rows().read_only() }

pub fn Turn.site(self) -> sql.Writable<Sites, sql.Everyone> { Sites.rows() }

pub type Zones {}
Zones is tables.Shared { name = "zone" }

pub Zones is row_ids.Table {
  Key = Int
  fn column() -> row_ids.Column { Zones.whole().ids_in("id") }
}

pub fn zones() -> sql.Rows<Zones> { Zones.rows().read_only() }

pub fn Turn.zones(self) -> sql.Writable<Zones, sql.Everyone> { Zones.rows() }

pub type Squares {}

Squares is tables.Shared {
  name = "square"
  fixed = ["x", "y"]
}

pub fn squares() -> sql.Rows<Squares> { Squares.rows().read_only() }

pub fn Turn.squares(self) -> sql.Writable<Squares, sql.Everyone> { Squares.rows() }

pub type Reports {}

Reports is tables.Shared {
  name = "report"
  fixed = ["x", "y", "kind", "hazard", "minutes"]
}

pub Reports is row_ids.Table {
  Key = Int
  fn column() -> row_ids.Column { Reports.whole().ids_in("id") }
}

pub fn reports() -> sql.Rows<Reports> { Reports.rows().read_only() }

pub fn Turn.reports(self) -> sql.Writable<Reports, sql.Everyone> { Reports.rows() }

pub type Inspections {}
Inspections is tables.Shared { name = "inspection" }

pub Inspections is row_ids.Table {
  Key = Int
  fn column() -> row_ids.Column { Inspections.whole().ids_in("id") }
}

pub fn inspections() -> sql.Rows<Inspections> { Inspections.rows().read_only() }

pub fn Turn.inspections(self) -> sql.Writable<Inspections, sql.Everyone> { Inspections.rows() }
