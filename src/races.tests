// Several people act at the same moment, while the server's tasks run in many orders. The longer a
// scene is, the fewer orders Stet tries. So these run the real routes, rules and store, but with no
// page or mail, and with the brigade already there.
import calls { Edit, ExportCall, Seen }
import cores
import tasks
import time { Date }
import server/backend
import server/http
import server/members
import server/rules
import server/saved_state
import server/scenarios { Reply, TestClient }
import ./account { signed_in }
import ./bench
import ./breathing_set { BreathingSet }
import ./brigade { february }
import ./calendar
import ./cards { SetCard, Sight }
import ./logbook
import ./people
import ./reports
import ./roles { Role }
import ./routes
import ./schedule { Dated }
import ./due_sets { DueSets }
import ./trolley
import ./state { Model, UserName, database }

with scenarios

// They have just their names, which are their ids too.
const rescuers: List<UserName> = ["Rafal", "Zofia"]

// A team takes five sets, and the minimum is two teams. The sets are W-1 on and D-1 on, and each
// one's id is its number. Marek, Ola and Piotr are mechanics.
fn add_brigade(w70: Int, bg4: Int) {
  members.add_admin_from_env_with(
    "ADMIN_EMAIL",
    "ADMIN_PASSWORD",
    database,
    Role.chief.rank(),
    (draft, _) => {
      for name in rescuers { draft.state.names.insert(name, name) }
      for (model_id, count) in [("W", w70), ("D", bg4)] {
        draft.state.models.insert(model_id, Model { name: "Model {model_id}" })
        for n in 1..=count {
          set = BreathingSet { number: "{model_id}-{n}", model_id }
          _ = logbook.save_set(edit draft.state, edit draft.tx, "{model_id}-{n}", set, :added)
        }
      }
    },
  )

  password = members.hash_password("a-password", database)
  database.change(rules.no_caller(), (_, tx) => {
    for email in ["marek@example.com", "ola@example.com", "piotr@example.com"] {
      id = members.add_account(edit tx, email, password, database).id
      members.confirm_address(edit tx, id, email, members.allowed_by_app(), database)
      members.set_role(edit tx, id, Role.mechanic.rank(), members.allowed_by_app(), database)
    }
  })
}

fn serve(w70: Int, bg4: Int) -> u8 {
  with saved_state.Store = database.open(state.store_options) {
    add_brigade(w70, bg4)
    calendar.catch_up()
    cores.each(2, _ => {
      http.serve(
        "127.0.0.1",
        scenarios.port,
        routes.config(),
        routes.identify,
        backend.error_response,
        store: database.upkeep(),
        router => routes.add(edit router),
      )
    })
  }

  0
}

fn race(w70: Int, bg4: Int, scene: fn()) {
  settings: [Str] = ["ADMIN_EMAIL=chief@example.com", "ADMIN_PASSWORD=a-password"]
  scenarios.run(() => serve(w70, bg4) catch _ { 1 }, settings: settings, scene)
}

fn card(viewer: TestClient, number: Str) -> SetCard { viewer.send(Server.cards.one(number)) }
fn seen(viewer: TestClient, number: Str) -> Seen<Sight> { Seen.of(card(viewer, number).sight) }
fn undated(id: Str) -> Dated { Dated { id, last_service: none, times_dated: 0 } }

// Each of two people makes a call at the same moment. The replies are in that order.
fn at_once<A: Owned, B: Owned>(
  first: TestClient,
  first_call: ExportCall<A>,
  second: TestClient,
  second_call: ExportCall<B>,
) -> List<Reply> {
  simulate(only: [], () => tasks.map_index(2, i => {
    if i == 0 { first.post_call(first_call) } else { second.post_call(second_call) }
  }))
}

test "of two mechanics who each take the one set that can be spared, one is refused" {
  race(w70: 10, bg4: 5, () => {
    (marek, ola) = (signed_in("marek"), signed_in("ola"))
    (his, hers) = (Server.bench.start(seen(marek, "W-1")), Server.bench.start(seen(ola, "D-1")))
    replies = at_once(marek, his, ola, hers)
    expect replies.count(reply => reply.status() == 200) == 1
    expect replies.count(reply => reply.contains("must wait")) == 1
    expect card(marek, "W-1").effect.before == 2
  })
}

test "of two mechanics who take the same set, one gets it" {
  race(w70: 11, bg4: 0, () => {
    mechanics = [signed_in("marek"), signed_in("ola")]
    taking = Server.bench.start(seen(mechanics[0], "W-1"))
    replies = at_once(mechanics[0], taking, mechanics[1], taking)
    expect replies.count(reply => reply.contains("already been taken")) == 1
    for i, mechanic in mechanics {
      expect card(mechanic, "W-1").actions.has(:record) == (replies[i].status() == 200)
    }
  })
}

test "of two mechanics who take a set over together, one is left to sign it in" {
  race(w70: 11, bg4: 0, () => {
    (marek, ola, piotr) = (signed_in("marek"), signed_in("ola"), signed_in("piotr"))
    _ = marek.send(Server.bench.start(seen(marek, "W-1")))
    taking_over = Server.bench.take_over(seen(marek, "W-1"))
    replies = at_once(ola, taking_over, piotr, taking_over)
    expect replies.count(reply => reply.status() == 200) == 1
    expect replies.count(reply => reply.contains("no other mechanic could then sign it in")) == 1
    expect not card(marek, "W-1").is_stranded
  })
}

test "a report isn't held up by minor work, which starts only if it came first" {
  race(w70: 11, bg4: 0, () => {
    marek = signed_in("marek")
    taking = Server.bench.start(seen(marek, "W-1"))
    report = Server.reports.add("W-2", :unusable, "Torn bag")
    [starting, reporting] = at_once(marek, taking, marek, report) else never
    expect reporting.status() == 200
    if starting.status() == 200 {
      expect starting.int_at("after") == 2 and reporting.int_at("after") == 1
    } else {
      expect starting.contains("must wait") and reporting.int_at("after") == 2
    }
  })
}

test "a report and a signature that come together leave the set unusable" {
  race(w70: 10, bg4: 5, () => {
    (marek, ola) = (signed_in("marek"), signed_in("ola"))
    _ = marek.send(Server.bench.start(seen(marek, "W-1")))
    marek.send(Server.bench.record(seen(marek, "W-1"), [], "Serviced", true))
    signing = Server.bench.sign_in(seen(ola, "W-1"))
    _ = at_once(ola, signing, marek, Server.reports.add("W-1", :unusable, "Torn bag"))
    after = card(ola, "W-1")
    expect after.effect.before == 2 and after.defects.size == 1
  })
}

test "of two people who are given one name together, one gets it" {
  race(w70: 1, bg4: 0, () => {
    chief = signed_in("chief")
    renamings = rescuers.map(name => Server.people.rename(name, Edit.of(name, "Jan")))
    replies = at_once(chief, renamings[0], chief, renamings[1])
    expect replies.count(reply => reply.status() == 200) == 1
    expect replies.count(reply => reply.contains("already called Jan")) == 1
  })
}

test "a date that the chief enters as a service is signed in never replaces that service's" {
  race(w70: 11, bg4: 0, () => {
    (chief, marek, ola) = (signed_in("chief"), signed_in("marek"), signed_in("ola"))
    _ = marek.send(Server.bench.start(seen(marek, "W-1")))
    marek.send(Server.bench.record(seen(marek, "W-1"), [], "Serviced", true))
    (signing, on_paper) = (Server.bench.sign_in(seen(ola, "W-1")), february(3))
    dating = Server.schedule.set_last_service([undated("W-1")], on_paper, none)
    replies = at_once(ola, signing, chief, dating)
    expect replies.count(reply => reply.status() == 200) == 1
    expect (card(ola, "W-1").last_service == on_paper) == (replies[1].status() == 200)
  })
}

test "of two dates that are entered for a set together, the second is refused, and told the first" {
  race(w70: 10, bg4: 0, () => {
    (chief, days) = (signed_in("chief"), [february(8), february(9)])
    datings = days.map(day => Server.schedule.set_last_service([undated("W-1")], day, none))
    replies = at_once(chief, datings[0], chief, datings[1])
    first = replies.find_where(reply => reply.status() == 200) else panic("neither was saved")
    expect card(chief, "W-1").last_service == days[first]
    expect replies[1 - first].contains("W-1 has changed to {calendar.in_words(days[first])}")
  })
}

test "of an interval and a date that together make a set overdue, the second is refused" {
  race(w70: 10, bg4: 0, () => {
    (chief, long_ago) = (signed_in("chief"), Date { year: 2026, month: 1, day: 1 })
    timing = Server.schedule.set_interval("W", none, Edit.of(none, 30))
    dating = Server.schedule.set_last_service([undated("W-1")], long_ago, none)
    replies = at_once(chief, timing, chief, dating)
    expect replies.count(reply => reply.contains("has changed since you saw it")) == 1
    expect card(chief, "W-1").status is :ready
  })
}

// The first three sets of each model are due on 5 March.
fn make_sets_due(chief: TestClient) {
  for model_id in ["W", "D"] {
    sets = List.filled_by(3, i => undated("{model_id}-{i + 1}"))
    _ = chief.send(Server.schedule.set_interval(model_id, none, Edit.of(none, 30)))
    chief.send(Server.schedule.set_last_service(sets, february(3), none))
  }
}

fn shown_to(mechanic: TestClient, model_id: Str) -> DueSets {
  mechanic.send(Server.trolley.preview(model_id))
}

fn on_own_bench(mechanic: TestClient) -> List<Text> {
  mechanic.send(Server.cards.list()).filter(it => it.actions.has(:record)).map(it => it.id)
}

test "of two mechanics who take due sets together, with one team to spare, one gets all of theirs" {
  race(w70: 10, bg4: 5, () => {
    make_sets_due(signed_in("chief"))
    (mechanics, models) = ([signed_in("marek"), signed_in("ola")], ["W", each("W", "D")])
    takings = List.filled_by(2, i => Server.trolley.start(shown_to(mechanics[i], models[i])))
    replies = at_once(mechanics[0], takings[0], mechanics[1], takings[1])
    expect replies.count(reply => reply.status() == 200) == 1
    expect replies.count(reply => reply.contains("changed since you saw")) == 1
    expect card(mechanics[0], "W-1").effect.before == 2
    for i, mechanic in mechanics {
      taken = if replies[i].status() == 200 { 3 } else { 0 }
      expect on_own_bench(mechanic) == List.filled_by(taken, n => "{models[i]}-{n + 1}")
    }
  })
}

test "of a mechanic who takes the due sets and one who takes a single set, one is refused" {
  race(w70: 10, bg4: 5, () => {
    make_sets_due(signed_in("chief"))
    (marek, ola, number) = (signed_in("marek"), signed_in("ola"), each("W-2", "D-5"))
    (shown, sight) = (shown_to(marek, "W"), seen(ola, number))
    replies = at_once(marek, Server.trolley.start(shown), ola, Server.bench.start(sight))
    expect (on_own_bench(marek).size, on_own_bench(ola).size)
      == (if replies[0].status() == 200 { (3, 0) } else { (0, 1) })
    expect card(ola, "W-1").effect.before == 2
  })
}
