// Whether a set on the bench still has a mechanic who could sign it in.
import test_tabs { css }
import server/scenarios { TestClient, becomes_true, kill, start }
import ./account { signed_in }
import ./brigade {
  card, record_repair, report, set_address, sign_off, start_work, take_over, teams, ten_fasers,
}
import ./main { play }
import ./people { accept, id_of, send_invitation }
import ./roles { Role }
import ./history

with scenarios

const last_signer = "You can't take it over, since no other mechanic could then sign it in."
const stranded = "Nobody can sign it in until the chief appoints another mechanic."

test "a take-over has to leave a signer, but a mechanic may take their own job back" {
  play(() => {
    crew = ten_fasers()
    report(crew.rafal, "W-01", :unusable)
    start_work(crew.marek, "W-01")
    refusal = "W-01 can't be taken over, since no other mechanic could then sign it in."
    history = Server.history.of_set(card(crew.rafal, "W-01").id)
    logged = crew.rafal.send(history)
    expect take_over(crew.ola, "W-01") fails e and e.message == refusal
    code = send_invitation(crew.chief, "Piotr", :mechanic)
    expect take_over(crew.ola, "W-01") fails e and e.message == refusal
    expect crew.rafal.send(history) == logged

    piotr = accept("Piotr", code)
    take_over(crew.ola, "W-01")
    expect take_over(piotr, "W-01") fails e and e.message == refusal
    take_over(crew.marek, "W-01")
    record_repair(crew.marek, "W-01")
    sign_off(piotr, "W-01")
    expect teams(crew.chief) == 2
  })
}

test "the last possible signer is told why, in place of the button" with test_tabs {
  play(() => {
    crew = ten_fasers()
    report(crew.rafal, "W-01", :unusable)
    start_work(crew.marek, "W-01")
    address = each("/", set_address(crew.ola, "W-01"))
    tab = crew.ola.open_tab(address)
    expect tab.is_visible(last_signer) and not tab.is_visible("Take over: W-01")
    expect not tab.is_visible(stranded) and not crew.rafal.open_tab(address).is_visible(last_signer)
    _ = accept("Piotr", send_invitation(crew.chief, "Piotr", :mechanic))
    expect becomes_true(1s, () => tab.is_visible("Take over: W-01"))
    expect not tab.is_visible(last_signer)
  })
}

test "everyone is told while nobody can sign a set in" with test_tabs {
  play(() => {
    crew = ten_fasers()
    report(crew.rafal, "W-01", :unusable)
    start_work(crew.marek, "W-01")
    record_repair(crew.marek, "W-01")
    tab = crew.rafal.open_tab(each("/", set_address(crew.rafal, "W-01")))
    expect not tab.is_visible(stranded)
    crew.chief.send(Server.people.set_disabled(id_of(crew.chief, "ola"), true))
    expect becomes_true(1s, () => tab.is_visible(stranded))
    crew.chief.send(Server.people.set_disabled(id_of(crew.chief, "ola"), false))
    expect becomes_true(1s, () => not tab.is_visible(stranded))
  })
}

// ## One set, while mechanics come and go

type Who = marek | ola | piotr

type Step =
  | pick_up(Who)  // Take it from the rack, or take it over.
  | push_on(Who)  // Record its repair or sign it in, whichever is next.
  | disable_or_enable(Who)
  | demote_or_promote(Who)
  | piotr_accepts
  | restart

type Steps = List<Step> where it.size <= 12

data Account { has_accepted: Bool = true, is_disabled: Bool = false, is_mechanic: Bool = true }

// A plain account of the rules, which shares no code with the server.
data Plain {
  accounts: List<Account> = [Account {}, Account {}, Account { has_accepted: false }],
  workers: List<Who> = [:marek],  // It's on the rack while this is empty. The last one has it now.
  is_recorded: Bool = false,
}

fn Plain.active(self) -> List<Who> { Who.all.filter(who => @accounts[Int(who)] == Account {}) }
fn Plain.signers(self) -> List<Who> { @active().filter(who => not @workers.has(who)) }

// It takes a signer, and somebody else to record the repair if that's still to do.
fn Plain.is_stuck(self) -> Bool {
  not @workers.is_empty()
    and not @signers().any(signer => @is_recorded or @active().any(who => who != signer))
}

fn pick_up(edit plain: Plain, who: Who) {
  mechanic = signed_in(who.name)
  holder = copy plain.workers.last() else {
    report(mechanic, "W-01", :unusable)
    start_work(mechanic, "W-01")
    return plain.workers.push(who)
  }

  taken = Plain { ..plain, workers: plain.workers + [who] }
  may = not plain.is_recorded
    and who != holder
    and (plain.workers.has(who) or not taken.signers().is_empty())
  expect card(mechanic, "W-01").actions.has(:take_over) == may
  expect (take_over(mechanic, "W-01") fails _) != may
  if may {
    expect plain.is_stuck() or not taken.is_stuck()
    plain = taken
  }
}

fn push_on(edit plain: Plain, who: Who) {
  mechanic = signed_in(who.name)
  if plain.is_recorded {
    expect (sign_off(mechanic, "W-01") fails _) == plain.workers.has(who)
    if not plain.workers.has(who) { plain = Plain { accounts: plain.accounts, workers: [] } }
  } else {
    plain.is_recorded = plain.workers.last() == who
    expect (record_repair(mechanic, "W-01") fails _) != plain.is_recorded
  }
}

fn apply(edit plain: Plain, chief: TestClient, piotrs_code: Str, step: Step) {
  match step {
    :pick_up(who) => if plain.active().has(who) { pick_up(edit plain, who) }
    :push_on(who) => if plain.active().has(who) { push_on(edit plain, who) }
    :disable_or_enable(who) => if plain.accounts[Int(who)].has_accepted {
      edit person = plain.accounts[Int(who)]
      person.is_disabled = not person.is_disabled
      chief.send(Server.people.set_disabled(id_of(chief, who.name), person.is_disabled))
    }
    :demote_or_promote(who) => {
      edit person = plain.accounts[Int(who)]
      person.is_mechanic = not person.is_mechanic
      role: Role = if person.is_mechanic {
        :mechanic
      } else if who is :ola {
        :chief
      } else {
        :rescuer
      }

      chief.send(Server.people.set_role(id_of(chief, who.name), role))
    }
    :piotr_accepts => if not plain.accounts[2].has_accepted {
      _ = accept("Piotr", piotrs_code)
      plain.accounts[2].has_accepted = true
    }
    :restart => {
      kill()
      start([])
    }
  }
}

fn play_steps(steps: [Step]) {
  play(() => {
    crew = ten_fasers()
    code = send_invitation(crew.chief, "Piotr", :mechanic)
    report(crew.rafal, "W-01", :unusable)
    start_work(crew.marek, "W-01")
    var plain = Plain {}
    desk = crew.rafal.open_tab("/")
    for step in steps {
      apply(edit plain, crew.chief, code, step)
      desk.reload()
      expect desk.is_visible(stranded) == plain.is_stuck()
    }
  })
}

test "no take-over strands a set, and the desk says so just when it's stuck" (steps: Steps)
    with test_tabs {
  set_time_limit(5m)
  play_steps(steps)
}

test "that holds wherever in a job handed to and fro a mechanic is lost" with test_tabs {
  set_time_limit(5m)
  var steps: List<Step> = [
    :piotr_accepts, :pick_up(:ola), :pick_up(:piotr), :pick_up(:marek), :push_on(:marek),
    :push_on(:piotr),
  ]
  steps.insert(
    each(1, 2, 5),
    each(Step.disable_or_enable(each(Who.all)), :demote_or_promote(:piotr)),
  )
  play_steps(steps)
}

test "a set is stuck too if the one mechanic who could finish it is needed to sign it"
    with test_tabs {
  play_steps([:disable_or_enable(:marek), :pick_up(:ola), :restart, :piotr_accepts, :pick_up(:ola)])
}
