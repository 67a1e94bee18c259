// Sends statements that no route would to the server's database.
import sql
import server/db
import server/test_db

// Returns how many rows it changed.
pub fn execute(statement: sql.Statement) -> Int {
  with db.Pool = db.new_pool(), db.Db = test_db.of_scene() { db.execute(statement) }
}

// Sends the statements in one transaction, and expects the check of that name to refuse it.
pub fn expect_refused(check: Str, statements: [sql.Statement]) {
  with db.Pool = db.new_pool(), db.Db = test_db.of_scene() {
    db.transaction(tx => for statement in statements { tx.execute(statement) }) catch e {
      expect "{e.detail()}".contains(check)
      return
    }
  }

  panic("the database accepted it")
}
