// What a test can do to the running server, besides sending it one request at a time.
import sql
import tasks
import server/db
import server/scenarios { Reply }
import server/test_db
import ./people { admin }
import ./replies { outcome }

// Sends two requests at once, and returns their outcomes. The database is slow, so unless they take
// turns, both read before either commits. The test runs once for each of a few head starts.
pub fn race(one: concurrent fn() -> Reply, other: concurrent fn() -> Reply) -> List<Text> {
  // A request would miss the race if it alone had to open a connection, or prepare its statements.
  // So begin with a pool of connections that are all open and all new.
  scenarios.kill()
  scenarios.start([])
  scenarios.set_peer("sql", :slow(20ms))
  _ = tasks.map_index(4, _ => admin().get("/accounts"))

  delays = [30ms, each(0ms, 25ms, 35ms, 60ms)]
  outcomes = tasks.map_index(2, i => {
    scenarios.wait(delays[i])
    outcome(if i == 0 { one() } else { other() })
  })

  scenarios.set_peer("sql", :ok)
  outcomes
}

// Sends the statements to the database in one transaction, as another program could.
pub fn is_accepted(statements: [sql.Statement]) -> Bool {
  with db.Pool = db.new_pool(), db.Db = test_db.of_scene() {
    db.transaction(tx => for statement in statements { tx.execute(statement) }) catch _ {
      return false
    }
  }

  true
}

pub data Route { method: Text, path: Text }

// Every route that needs a token, including any that's added later. Each id in its path is 1.
pub fn signed_in_routes() -> List<Route> {
  served = scenarios.served_routes().filter(((_, pattern)) => pattern != "/healthz")
  expect not served.is_empty()
  served.map(((method, pattern)) => {
    Route { method, path: scenarios.fill_in_path(pattern, ["1"])[0] }
  })
}
