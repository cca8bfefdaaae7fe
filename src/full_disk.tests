// The desk stays up while nothing can be saved.
import test_tabs
import server/scenarios { kill, send_sigterm, set_disk_fault, start, wait }
import ./brigade { card, report, serviced_fasers }
import ./main { play }

with scenarios

test "a server that's restarted on a full disk shows the desk, and saves again once there's space"
    with test_tabs {
  play(() => {
    crew = serviced_fasers()
    report(crew.rafal, "W-01", :unusable)
    set_disk_fault(:full)
    expect report(crew.rafal, "W-03", :unusable) fails _
    if each(true, false) { kill() } else { send_sigterm() }
    start([])
    expect crew.rafal.open_tab("/").is_visible("1 team ready")
    expect report(crew.rafal, "W-03", :unusable) fails _
    expect card(crew.rafal, "W-03").status is :ready

    set_disk_fault(:ok)
    wait(5m)
    report(crew.rafal, "W-03", :unusable)
    expect card(crew.rafal, "W-03").defects.size == 1
  })
}
