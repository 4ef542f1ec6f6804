// What a test can do to the running server, besides sending it one request at a time.
import tasks
import server/scenarios { Reply }
import ./people { admin }
import ./replies { outcome }

// Sends two requests at once, and returns their outcomes. The database is slow, so unless they take
// turns, both read before either commits. The test runs once for each of a few head starts.
pub fn race(one: concurrent fn() -> Reply, other: concurrent fn() -> Reply) -> List<Text> {
  // A request would miss the race if it alone had to open a connection, or prepare its statements.
  // So begin with a pool of connections that are all open and all new.
  scenarios.kill()
  scenarios.start([])
  scenarios.set_peer("sql", :slow(20ms))
  _ = tasks.map_index(4, _ => admin().get("/accounts"))

  delays = [30ms, each(0ms, 25ms, 35ms, 60ms)]
  outcomes = tasks.map_index(2, i => {
    scenarios.wait(delays[i])
    outcome(if i == 0 { one() } else { other() })
  })

  scenarios.set_peer("sql", :ok)
  outcomes
}
