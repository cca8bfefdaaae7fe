// A brigade of a real size in the middle of its week, for pictures and for tests of whole screens.
import server/scenarios { wait }
import ../share/readiness { Policy }
import ./account { signed_in }
import ./brigade {
  Brigade, add_model, add_sets, record_repair, report, set_policy, sign_off, start_work, with_crew,
}

// It ends with 10 of the BG4s counting, 3 of the BioPaks and 9 of the W-70s. That's three teams.
pub fn busy_day() -> Brigade {
  chief = signed_in("chief")
  set_policy(chief, Policy { team_size: 5, minimum: 3 })
  for (name, numbers) in [
    ("Faser W-70", "W-01..W-12"), ("Dräger PSS BG 4", "D-01..D-11"), ("BioPak 240R", "B-01..B-05"),
  ] {
    add_model(chief, name)
    add_sets(chief, numbers, model: name)
  }

  crew = with_crew(chief)
  wait(20h)
  report(crew.rafal, "B-02", :unusable, "The pressure gauge sticks at 120 bar")
  wait(9h)
  report(crew.rafal, "D-04", :minor, "Left shoulder strap is fraying at the buckle")
  report(crew.rafal, "D-09", :unusable, "The warning whistle doesn't sound")
  report(crew.rafal, "D-02", :unusable, "Oxygen leaks at the reducer")
  wait(14h)
  start_work(crew.ola, "D-02")
  record_repair(crew.ola, "D-02", "New reducer seal, and passed the leak test")
  wait(5h)
  sign_off(crew.marek, "D-02")
  report(crew.ola, "B-05", :unusable, "Cracked exhalation hose")
  report(crew.rafal, "W-03", :minor, "The case latch is stiff")
  wait(16h)
  start_work(crew.marek, "W-11")
  report(
    crew.rafal,
    "W-07",
    :unusable,
    "Breathing bag torn during the drill at the Bielszowice face",
  )
  wait(7h)
  report(crew.rafal, "W-05", :unusable, "The demand valve hisses when closed")
  start_work(crew.ola, "D-09")
  wait(40m)
  record_repair(crew.ola, "D-09", "Replaced the whistle. It now sounds at 55 bar.")
  wait(12m)
  crew
}
