// Drawn runs of the whole server. Each subject's own tests are beside its module.
import server/request_search
import ./testing/played { Turn }

with main

type Turns = List<Turn> where 12 <= it.size <= 30

test "after any run of survey work, the findings, ranking and plan are the model's" (turns: Turns) {
  set_time_limit(5m)
  with_server(() => played.play(turns))
}

test "no run of requests breaks one of the database's rules, or gets a 500" (
  seed: request_search.Seed,
) {
  set_time_limit(10m)
  admin_only: List<Str> = ["POST /accounts", "POST /accounts/:id/token"]
  request_search.run(with_server, seed, access.set_up_customer, except: admin_only, requests: 400)
}
