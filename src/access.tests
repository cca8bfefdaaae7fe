import server/access_test { Customer }
import server/scenarios { anonymous }
import server/two_worlds
import ./account { signed_in }
import ./main { play }
import ./people { invited }
import ./models
import ./register

// The brigade shares one workshop, so this is about roles and strangers. It finds each export by
// itself, and fails if someone can use one that isn't listed for them below.
test "each role can use only its own routes, and a stranger none" with scenarios {
  set_time_limit(5m)
  access_test.run(play, set_up_users, [:shared("/*")])
}

// This plays a scene twice, changing only a secret, and fails if any route then sends an outsider
// something different.
test "only the chief can tell what someone's email address is" with scenarios {
  set_time_limit(5m)
  two_worlds.run(play, worlds => {
    (chief, (bo, _), (cy, _)) = (signed_in("chief"), invited("bo"), invited("cy", :mechanic))
    _ = worlds.secretly_either(
      owner: chief,
      outsiders: [bo, cy, anonymous()],
      () => chief.post_call(Server.people.invite("Ann", "ann@example.com", :rescuer)),
      () => chief.post_call(Server.people.invite("Ann", "amy@example.com", :rescuer)),
    )
  })
}

// What a role may use comes after `except`, so that a route that's added later is refused too.
const open_to_visitors = """
  /_calls/account/sign_in /_calls/account/join /_calls/reset/* /_calls/session /_calls/sign_out
  """

const open_to_brigade = "{open_to_visitors} /_calls/account/* /_calls/models/list /_calls/policy/current /_calls/cards/* /_calls/trend/* /_calls/history/* /_calls/desk/* /_calls/reports/*"

// This is called twice, on one server.
fn set_up_users(name: Str) -> Customer {
  chief = signed_in("chief")
  ((rescuer, _), (mechanic, _)) = (invited(name), invited("mechanic-{name}", :mechanic))
  (leaver, leaver_id) = invited("left-{name}", :mechanic)
  chief.send(Server.people.set_disabled(leaver_id, true))
  model_id = chief.send(Server.models.add("Model {name}"))
  _ = chief.send(Server.register.add(model_id, "{name}-1..{name}-3"))
  Customer {
    people: [copy mechanic, copy rescuer],
    staff: [copy chief],
    staff_only: ["/_calls/people/*"],
    refused: [
      (leaver, "/_calls/* except {open_to_visitors}"),
      (rescuer, "/_calls/* except {open_to_brigade}"),
      (mechanic, "/_calls/* except {open_to_brigade} /_calls/bench/*"),
      (chief, "/_calls/bench/*"),
    ],
  }
}
