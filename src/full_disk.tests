// The desk stays up while nothing can be saved.
import test_tabs
import server/scenarios { kill, power_loss, send_sigterm, set_disk_fault, start, wait }
import ./brigade { card, fasers, report, serviced_fasers }
import ./desk
import ./main { play }
import ./people

with scenarios

test "a server that's restarted on a full disk shows the desk, and saves again once there's space"
    with test_tabs {
  play(() => {
    crew = serviced_fasers()
    report(crew.rafal, "W-01", :unusable)
    set_disk_fault(:full)
    expect report(crew.rafal, "W-03", :unusable) fails _
    if each(true, false) { kill() } else { send_sigterm() }
    start([])
    expect crew.rafal.open_tab("/").is_visible("1 team ready")
    expect report(crew.rafal, "W-03", :unusable) fails _
    expect card(crew.rafal, "W-03").status is :ready

    set_disk_fault(:ok)
    wait(5m)
    report(crew.rafal, "W-03", :unusable)
    expect card(crew.rafal, "W-03").defects.size == 1
  })
}

// ## Whatever a start has to do

type Which = Int where 0 <= it <= 9
type Stop = sigterm | kill | power_loss

type Step =
  | fill_or_free
  | break_down(Which)
  | pass_days   // so that there's a day to turn, and a set to mark overdue
  | invite      // so that there may be mail to send
  | name_chief  // by a new ADMIN_EMAIL, which the next start tries to add
  | restart(Stop)

type Steps = List<Step> where it.size <= 8

// The disk is full at first. It ends with a restart, and then with space and a report.
fn play_full_disk(steps: [Step], last_stop: Stop) {
  play(() => {
    crew = serviced_fasers()
    var is_full = false, today = 1, broken = Set<Int>(), settings = List<Text>()
    for i, step in [Step.fill_or_free] + steps + [Step.restart(last_stop)] {
      match step {
        :fill_or_free => {
          is_full = not is_full
          set_disk_fault(if is_full { :full } else { :ok }, optional: true)
          wait(5m)
        }
        :break_down(which) => {
          is_refused = report(crew.rafal, fasers(1, 10)[which], :unusable) fails _
          expect is_full or not is_refused
          if not is_refused { broken.add(which) }
        }
        :pass_days => {
          wait(72h, jumps: 1)
          today += 3
        }
        :invite => {
          invitation = Server.people.invite("Guest {i}", "guest{i}@example.com", :rescuer)
          expect crew.chief.post_call(invitation).status() == 200 or is_full
        }
        :name_chief => settings = ["ADMIN_EMAIL=chief{i}@example.com"]
        :restart(stop) => {
          shown = crew.marek.send(Server.desk.today())
          match stop {
            :sigterm => send_sigterm()
            :kill => kill()
            :power_loss => power_loss()
          }

          start(settings)
          wait(1m)
          expect crew.marek.send(Server.desk.today()) == shown
        }
      }

      counting = List.filled_by(
        10,
        which => not broken.has(which) and today <= if which == 0 { 5 } else { 22 },
      )
      expect crew.rafal.send(Server.desk.today()).racks[0].ready.size == counting.count(it => it)
    }

    set_disk_fault(:ok)
    wait(5m)
    report(crew.rafal, "W-03", :minor)
  })
}

test "a restart never takes the desk away or changes it, whatever couldn't be saved" (
  steps: Steps,
  stop: Stop,
) {
  set_time_limit(5m)
  play_full_disk(steps, stop)
}

test "that holds with each thing that a start may have to save" {
  waiting = each(Step.pass_days, :invite, :name_chief, :restart(:kill))
  play_full_disk([Step.break_down(2), :pass_days, waiting], each(Stop.all))
}
