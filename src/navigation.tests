// Getting about the whole page.
import test_tabs { css }
import server/scenarios
import ./busy_day { busy_day }
import ./main { play }

with scenarios, test_tabs

test "each link in the bar opens its screen, and is marked there" {
  play(() => {
    tab = busy_day().chief.open_tab("/account")
    for (link, heading) in [
      ("Desk", "Defect desk"), ("Outlook", "Outlook"), ("What if", "What if…"), ("Sets", "Sets"),
      ("Log", "Log"), ("Brigade", "Brigade"), ("People", "People"),
    ] {
      tab.click(css("header nav a", text: link))
      expect tab.texts(css("h1")) == [heading]
      expect tab.texts(css("header [aria-current]")) == [link]
    }
  })
}

test "nothing that anyone presses or types breaks the page" {
  set_time_limit(3m)
  play(() => {
    crew = busy_day()
    for person in [copy crew.rafal, copy crew.marek, copy crew.chief] {
      person.open_tab("/").run_random_steps(60)
    }
  })
}
