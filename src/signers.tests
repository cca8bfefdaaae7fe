// Whether a set on the bench still has a mechanic who could sign it in.
import test_tabs { css }
import server/scenarios { TestClient, becomes_true }
import ./brigade { card, record_repair, report, seen, sign_off, start_work, teams, ten_fasers }
import ./main { play }
import ./people { accept, id_of, send_invitation }
import ./bench
import ./history

with scenarios

const last_signer = "You can't take it over, since no other mechanic could then sign it in."
const stranded = "Nobody can sign it in until the chief appoints another mechanic."

fn take_over(mechanic: TestClient) {
  mechanic.send(Server.bench.take_over(seen(mechanic, "W-01")))
}

test "a take-over has to leave a signer, but a mechanic may take their own job back" {
  play(() => {
    crew = ten_fasers()
    report(crew.rafal, "W-01", :unusable)
    start_work(crew.marek, "W-01")
    refusal = "W-01 can't be taken over, since no other mechanic could then sign it in."
    history = Server.history.of_set(card(crew.rafal, "W-01").id)
    logged = crew.rafal.send(history)
    expect take_over(crew.ola) fails e and e.message == refusal
    code = send_invitation(crew.chief, "Piotr", :mechanic)
    expect take_over(crew.ola) fails e and e.message == refusal
    expect crew.rafal.send(history) == logged

    piotr = accept("Piotr", code)
    take_over(crew.ola)
    expect take_over(piotr) fails e and e.message == refusal
    take_over(crew.marek)
    record_repair(crew.marek, "W-01")
    sign_off(piotr, "W-01")
    expect teams(crew.chief) == 2
  })
}

test "the last possible signer is told why, in place of the button" with test_tabs {
  play(() => {
    crew = ten_fasers()
    report(crew.rafal, "W-01", :unusable)
    start_work(crew.marek, "W-01")
    address = each("/", "/sets/{card(crew.ola, "W-01").id}")
    tab = crew.ola.open_tab(address)
    expect tab.is_visible(last_signer) and not tab.is_visible("Take over: W-01")
    expect not tab.is_visible(stranded) and not crew.rafal.open_tab(address).is_visible(last_signer)
    _ = accept("Piotr", send_invitation(crew.chief, "Piotr", :mechanic))
    expect becomes_true(1s, () => tab.is_visible("Take over: W-01"))
    expect not tab.is_visible(last_signer)
  })
}

test "everyone is told while nobody can sign a set in" with test_tabs {
  play(() => {
    crew = ten_fasers()
    report(crew.rafal, "W-01", :unusable)
    start_work(crew.marek, "W-01")
    record_repair(crew.marek, "W-01")
    tab = crew.rafal.open_tab(each("/", "/sets/{card(crew.rafal, "W-01").id}"))
    expect not tab.is_visible(stranded)
    crew.chief.send(Server.people.set_disabled(id_of(crew.chief, "ola"), true))
    expect becomes_true(1s, () => tab.is_visible(stranded))
    crew.chief.send(Server.people.set_disabled(id_of(crew.chief, "ola"), false))
    expect becomes_true(1s, () => not tab.is_visible(stranded))
  })
}
