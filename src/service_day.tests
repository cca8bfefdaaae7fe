// Which day a service has, when its work is recorded more than once.
import test_tabs { css }
import server/scenarios { move_clock, wait }
import ./account { signed_in }
import ./brigade {
  Brigade, april, card, february, march, minimum_is, record_repair, record_service, send_back,
  serviced_fasers, sign_off, start_work, take_over, wait_until,
}
import ./main { play }
import ./people { invited }

with scenarios

// Marek has recorded W-01's service on 1 March.
fn with_recorded_service() -> Brigade {
  crew = serviced_fasers()
  minimum_is(crew.chief, 1)
  start_work(crew.marek, "W-01")
  record_service(crew.marek, "W-01")
  crew
}

test "a service that's sent back keeps its day, and the next visit has its own" with test_tabs {
  play(() => {
    crew = with_recorded_service()
    wait_until("2027-03-11T09:00:00Z")
    send_back(crew.ola, "W-01")
    marek = crew.marek.open_tab("/")
    marek.click("Record repair: W-01")
    expect marek.has_text(css("dialog"), "The service was recorded on Mar 1, 2027")
    expect not marek.is_checked("This included the periodic service")
    marek.click("This included the periodic service")
    marek.type("What did you do?", "New strap")
    marek.click("Ready for sign-off")

    ola = crew.ola.open_tab("/")
    expect ola.is_visible("Includes the periodic service · Mar 1, 2027")
    ola.click("Sign back in: W-01")
    expect ola.has_text(css("dialog"), "the periodic service of Mar 1, 2027. It will count again.")
    ola.click("I've checked it")
    set = card(crew.rafal, "W-01")
    expect set.status.counts and set.due_on == march(31)

    wait_until("2027-03-12T09:00:00Z")
    start_work(crew.marek, "W-01")
    marek.reload()
    marek.click("Record repair: W-01")
    expect not marek.has_text(css("dialog"), "The service was recorded")
    record_service(crew.marek, "W-01")
    sign_off(crew.ola, "W-01")
    expect card(crew.rafal, "W-01").due_on == april(11)
  })
}

test "a new record without the tick signs in no service" {
  play(() => {
    crew = with_recorded_service()
    wait_until("2027-03-11T09:00:00Z")
    send_back(crew.ola, "W-01")
    record_repair(crew.marek, "W-01")
    sign_off(crew.ola, "W-01")
    set = card(crew.rafal, "W-01")
    expect set.status is :overdue and set.last_service == february(3)
  })
}

test "a service that's sent back after it has run out doesn't make the set count" {
  play(() => {
    _ = with_recorded_service()
    wait_until("2027-04-02T08:00:00Z")
    (marek, ola) = (signed_in("Marek"), signed_in("Ola"))  // A session lasts 30 days.
    send_back(ola, "W-01")
    record_service(marek, "W-01")
    sign_off(ola, "W-01")
    set = card(ola, "W-01")
    expect set.status is :overdue and set.last_service == march(1)
  })
}

test "the day outlasts a reopening, a record without the tick and a take-over" {
  play(() => {
    crew = with_recorded_service()
    piotr = invited("Piotr", :mechanic).0
    wait_until("2027-03-11T09:00:00Z")
    send_back(crew.marek, "W-01")
    record_repair(crew.marek, "W-01")
    send_back(crew.ola, "W-01")
    take_over(piotr, "W-01")
    record_service(piotr, "W-01")
    sign_off(crew.ola, "W-01")
    expect card(crew.rafal, "W-01").due_on == march(31)
  })
}

test "a record that a fast clock dated gives way to one on the true day" {
  play(() => {
    crew = serviced_fasers()
    minimum_is(crew.chief, 1)
    start_work(crew.marek, "W-02")
    move_clock(48h)
    wait(5s)
    record_service(crew.marek, "W-02")
    move_clock(-48h)
    wait(5s)
    send_back(crew.ola, "W-02")
    expect card(crew.marek, "W-02").job?.first_serviced_on is none
    record_service(crew.marek, "W-02")
    expect card(crew.ola, "W-02").job?.serviced_on == march(1)
  })
}
