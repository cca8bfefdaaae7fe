import calls { Edit }
import test_tabs
import time { Date }
import server/access_test { Customer }
import server/scenarios { Reply, TestClient, anonymous, checkpoint }
import server/two_worlds
import ./account { mailed_code, signed_in }
import ../share/condition { Severity }
import ../share/readiness { Policy }
import ./brigade {
  Brigade, add_model, add_sets, brigade, card, date_sets, february, interval_is, march, model_named,
  record_repair, report, retire, send_back, set_policy, sign_off, start_work, take_over,
}
import ./main { play }
import ./people { invited }
import ./register { Details }
import ./reset
import ./trolley

// The brigade shares one workshop, so this is about roles and strangers. It finds each export by
// itself, and fails if someone can use one that isn't listed for them below.
test "each role can use only its own routes, and a stranger none" with scenarios {
  set_time_limit(5m)
  access_test.run(play, set_up_users, [:shared("/*")])
}

// This plays a scene twice, changing only a secret, and fails if any route then sends an outsider
// something different.
test "only the chief can tell what someone's email address is" with scenarios {
  set_time_limit(5m)
  two_worlds.run(play, worlds => {
    (chief, (bo, _), (cy, _)) = (signed_in("chief"), invited("bo"), invited("cy", :mechanic))
    _ = worlds.secretly_either(
      owner: chief,
      outsiders: [bo, cy, anonymous()],
      () => chief.post_call(Server.people.invite("Ann", "ann@example.com", :rescuer)),
      () => chief.post_call(Server.people.invite("Ann", "amy@example.com", :rescuer)),
    )
  })
}

// Her name is then on defects, on jobs and in the log, and other mechanics are refused because of
// her.
test "nor can anyone else tell the address of a mechanic who has been at work" with scenarios {
  set_time_limit(5m)
  two_worlds.run(
    play,
    worlds => {
      crew = brigade(w70: 3, bg4: 0, minimum: 0)
      _ = worlds.secretly_either(
        owner: crew.chief,
        outsiders: [copy crew.rafal, copy crew.ola, anonymous()],
        () => ann_works(crew.chief, mailbox: "ann"),
        () => ann_works(crew.chief, mailbox: "amy"),
      )

      sign_off(crew.ola, "W-1")
      take_over(crew.ola, "W-2")
      record_repair(crew.ola, "W-2")
      send_back(crew.ola, "W-2")
      interval_is(crew.chief, 14, model: "W-70")
      date_sets(crew.chief, ["W-1", "W-3"], february(18))
      take_due_sets(crew.ola, "W-1")
    },
    except: ["POST /_calls/account/sign_in"],
  )  // The outsiders would try her real password.
}

fn ann_works(chief: TestClient, mailbox: Str) -> Reply {
  since = checkpoint()
  invitation = chief.post_call(Server.people.invite("Ann", "{mailbox}@example.com", :mechanic))
  anonymous().send(Server.reset.set_password(mailed_code(mailbox, since), "a-password"))
  ann = signed_in(mailbox)
  report(ann, "W-1", :unusable)
  for number in ["W-1", "W-2"] { start_work(ann, number) }
  record_repair(ann, "W-1")
  invitation
}

test "a wrong password doesn't tell a stranger who has an account" with scenarios {
  play(() => {
    [known, unknown] = ["chief", "other"].map(name => {
      anonymous().post_call(Server.account.sign_in("{name}@example.com", "a-wrong-guess"))
    }) else never

    expect known.status() == 400
      and (known.status(), known.body) == (unknown.status(), unknown.body)
  })
}

// What a role may use comes after `except`, so that a route that's added later is refused too.
const open_to_visitors = """
  /_calls/account/sign_in /_calls/account/join /_calls/reset/* /_calls/session /_calls/sign_out
  """

const shared_by_brigade = """
  /_calls/account/* /_calls/cards/* /_calls/desk/* /_calls/history/* /_calls/policy/current
  /_calls/outlook/* /_calls/reports/* /_calls/trend/*
  """

const open_to_brigade = "{open_to_visitors} {shared_by_brigade}"
const bench_work = "/_calls/bench/* /_calls/trolley/*"

// This is called twice, on one server.
fn set_up_users(name: Str) -> Customer {
  chief = signed_in("chief")
  ((rescuer, _), (mechanic, _)) = (invited(name), invited("mechanic-{name}", :mechanic))
  (leaver, leaver_id) = invited("left-{name}", :mechanic)
  fill_workshop(name, chief, mechanic, leaver)
  chief.send(Server.people.set_disabled(leaver_id, true))
  Customer {
    people: [copy mechanic, copy rescuer],
    staff: [copy chief],
    staff_only: [
      "/_calls/people/*", "/_calls/models/*", "/_calls/register/*", "/_calls/policy/update",
      "/_calls/schedule/*",
    ],
    refused: [
      (leaver, "/_calls/* except {open_to_visitors}"),
      (rescuer, "/_calls/* except {open_to_brigade}"),
      (mechanic, "/_calls/* except {open_to_brigade} {bench_work}"),
      (chief, bench_work),
    ],
  }
}

// Leaves a set at every stage, so that each route has one to work on.
fn fill_workshop(name: Str, chief: TestClient, mechanic: TestClient, colleague: TestClient) {
  set_policy(chief, Policy { team_size: 1, minimum: 1 })
  add_model(chief, "Model {name}")
  add_sets(chief, "{name}-1..{name}-7", model: "Model {name}")
  for day in [february(28), march(1)] { date_sets(chief, ["{name}-6", "{name}-7"], day) }
  start_work(mechanic, "{name}-1")
  for n in 2..=4 { start_work(colleague, "{name}-{n}") }
  for severity in Severity.all { report(mechanic, "{name}-3", severity) }
  for n in 3..=4 { record_repair(colleague, "{name}-{n}") }
  retire(chief, "{name}-5")
  make_sets_overdue(name, chief)
  take_due_sets(mechanic, "{name}-8")
}

// These changes only go through with what the chief was shown.
fn make_sets_overdue(name: Str, chief: TestClient) {
  long_ago = Date { year: 2026, month: 11, day: 21 }
  add_model(chief, "Timed {name}")
  add_sets(chief, "{name}-8..{name}-9", model: "Timed {name}")
  date_sets(chief, ["{name}-7", "{name}-8"], long_ago)
  interval_is(chief, 14, model: "Timed {name}")
  date_sets(chief, ["{name}-9"], long_ago)
  set = card(chief, "{name}-7")
  was = Details { number: set.number, model_id: set.model_id }
  moved = Details { ..was, model_id: model_named(chief, "Timed {name}").id }
  shown = chief.send(Server.register.preview_correction(set.id, moved))
  _ = chief.send(Server.register.correct(set.id, shown, Edit.of(was, moved)))
}

// Takes those of that set's model. It only goes through with what the mechanic was shown.
fn take_due_sets(mechanic: TestClient, number: Str) {
  shown = mechanic.send(Server.trolley.preview(card(mechanic, number).model_id))
  _ = mechanic.send(Server.trolley.start(shown))
}

test "the chief's screens refuse anyone else" with scenarios, test_tabs {
  play(() => {
    tab = invited("ann", :mechanic).0.open_tab(each("/brigade", "/people"))
    expect tab.is_visible("You don't have permission to do that.") and not tab.is_visible("Brigade")
  })
}
