// Helpers for tests that go around the routes, to show that the database would stop one that broke
// a rule.
import error
import sql { Sql }
import server/db
import server/test_db

pub const add_zone: Sql = "insert into zone (id, name) values (9, 'New')"

// Tests name the rule that refuses each write, so that one rule can't cover for the loss of
// another.
fn rule_in(refusal: error.Error) -> Text {
  "{refusal.detail()}".trim_suffix(")").words().last() else panic("an error has a message")
}

// Sends the statements in one transaction. Returns "saved", or the rule that refused them. One that
// `lingers` is checked a few round trips before it commits, so that another can overlap it.
pub fn outcome(statements: [Sql], lingers: Bool = false) -> Text {
  with db.Pool = db.new_pool(), db.Db = test_db.of_scene() {
    db.read_committed(tx => {
      for statement in statements { tx.execute(db.unchecked(statement)) }
      if lingers {
        tx.execute("set constraints all immediate")
        for _ in 0..5 { _ = tx.one<Int>("select 1") }
      }
    }) catch e {
      return rule_in(e)
    }
  }

  "saved"
}
