// Sends statements that no route would to the server's database.
import sql
import server/db
import server/test_db

// Returns how many rows it changed.
pub fn execute(statement: sql.Statement) -> Int {
  with db.Pool = db.new_pool(), db.Db = test_db.of_scene() { db.execute(statement) }
}
