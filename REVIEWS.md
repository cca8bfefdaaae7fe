# Reviews

## 9 January 2027, at 374784f

I read the server and the page, drove the screens in scenes, and called the built server. I saw no
way to break the rules on the minimum, the second signature or overdue sets.

Tried, with no fault:
- Strangers, rescuers and disabled people, on pages and calls, and forged "Take due sets" calls.
- Odd text in reports, names and ranges of numbers, and inviting an address again.
- Two "Take due sets" at once with one team to spare, 30 times, and double clicks.
- `kill -9` and a restart, a lost reply during Confirm, and a second server on the same data.
- Dialogs left open overnight or while their set changes, and a desk that goes offline.
- Random steps on each role's screens, and 1,000 sets (the desk takes 0.07 s).

Not tried: a data file cut short, data from an earlier release, and a reader in another time zone.

### Bugs, worst first

**1. The chart says "Never below the minimum." when the brigade was, after a fast clock is put
right.**
- Input: ten sets of one model, five to a team, and a minimum of 2. The server's clock goes two
  hours fast, W-09 is reported due for attention, and the clock is put right. Ten minutes later W-01
  is reported unusable. An hour after that, open the log.
- Right answer: "Below the minimum for 1h in all.", as it says without the change of clock. The log
  on the same screen has the teams going from 2 to 1.
- It said "Never below the minimum.", and still did a day later, once W-01 had been signed in.
  It says the same with no teams at all, after the clock has been 30 days fast for five seconds.

**2. "Enter last service" overwrites another chief's date with no warning.**
- Input: W-02 was last serviced on 20 February 2027. One chief opens "Enter last service" for it,
  from its screen or from Sets, and types 1 March. A second chief saves 8 February. Five seconds or
  more later, the first presses "Save date".
- Right answer: "W-02's last service has changed since you saw it.", as it says if the button is
  pressed at once. NOTES.md has "A decision about a set is refused once if the set has changed since
  it was shown".
- It saved, and logged "From 8 February 2027 to 1 March 2027". So the set counts for three weeks
  longer than the second chief's date allows, and neither chief is told.
- The sets can change under that dialog too. Search Sets for "Ready", tick all nine and open it.
  When W-05 is then reported due for attention, the heading goes to "8 sets" with no other notice,
  and saving leaves W-05's date as it was. NOTES.md has a batch changing all its sets or none.

**3. Among minor jobs that must wait, a set that's due today can be listed last.**
- Input: the brigade of `due_fasers` in src/brigade.tests, on 1 March 2027. The chief raises the
  minimum to 4, gives BG 4 an interval of 30 days, and enters 30 January as D-01's last service.
  W-09 is reported due for attention. All five minor jobs now say "Must wait".
- Right answer: D-01 (due today), W-02 (5 March), W-01 and W-03 (8 March), and W-09 (not due soon).
  NOTES.md has "In each group, sets that are due soon come first, earliest date first", and those
  that must wait are one of its groups.
- It listed W-02, W-01, W-03, W-09, D-01.

### For the owner to decide
Each of these looks deliberate, or is named in README.md or NOTES.md, but could hurt a user.
- **A fast clock can't be undone.** With the clock 30 days fast for five seconds, all ten dated sets
  became overdue, and stayed so once it was right. The desk had no teams, and only a signed service
  of each set brings them back.
- **Nor can a mistyped year.** A last service in 1027 or 1900 is accepted, and makes the sets
  overdue in the same way. The chief is asked to confirm, but isn't shown the date there.
- **Any account can fill the disk in seconds.** On one set, 500 reports of 500 characters took 7 MB,
  1,000 took 78 MB, and 1,500 took 1.4 GB, in eight seconds. That's too soon for the chief to
  disable the account, as README.md advises.
- **A mechanic can get round the minimum alone**, by reporting a set unusable and then taking it.
  With a minimum of 2, that left one team. The log shows both steps.
- **The Status filter under Sets can say "Service overdue 0" while sets are overdue**, if those are
  also unusable or in the workshop.
- **Look-alikes count as different.** The chief can invite a second "Marek" spelt with a Cyrillic
  letter, or followed by the blank U+2800, and can add "W-01" again with a full-width digit. The log
  can't then be read for who signed what.

## 9 January 2027, a second review, at 4b4491c

The code is as it was for the review above, so its three bugs stand. I looked where it didn't, and
found two more, both of which need a full disk. I too saw no way to break the rules on the minimum,
the second signature or overdue sets.

Tried, with no fault:
- Data from three earlier builds (729e7b8, aad65f6 and 8764543), with a repair awaiting sign-off and
  a retired set, and going back to those builds.
- Each saved file that has data in it cut short, removed or with a bit changed. The server loses
  nothing, refuses to start, or says in its log what it dropped.
- A Polish browser in Los Angeles and in Kiritimati, Polish letters in numbers and searches, and odd
  intervals, years and addresses of screens.
- Two chiefs demoting each other at once, 60 times, or editing one policy, interval or set.
- A set retired or renumbered while it's being reported, and a repair recorded afresh under a
  signer's open dialog.
- A session that ends under a dialog, another person signing in on that browser, a role changed
  under an open desk, ADMIN_EMAIL naming an existing account, and mail that's down for 30 hours.
- A server that's off for 25 days, and a log of 100,000 entries (a search takes 0.04 s).
- Each of the workshop's screens on a phone. The only flaws were from long unbroken text: a link in
  a report runs off the side of "Record repair", for one.

Not tried: out/backup, which this toolchain lacks the tool to make.

### Bugs, worst first
Both were seen in scenes, with `set_disk_fault(:full)` and the brigades of src/brigade.tests.

**1. Once a full disk has refused a report, a restart takes the desk away altogether.**
- Input: `ten_fasers`, with W-01 reported unusable. The disk fills, and a report on W-03 is refused.
  The desk still says "1 team ready". Stop the server, by SIGTERM or a kill, and start it.
- Right answer: it starts, shows the desk and refuses changes, as it did a moment before. Nothing
  needs saving, and a restart is the first thing that someone would try. README.md has the desk
  being shown while the disk is full. Nor is this the library's way of starting, since its store
  opens read-only there and can serve the desk.
- It exited with code 1 and "error: it's read-only until the copy at startup has been made: full",
  and did so again at the next start. Nobody could see which sets were usable until space was freed.
  Nothing that had been saved was lost.

**2. While a full disk holds up the new day, the chart says "Never below the minimum." and the desk
says that the brigade is below it.**
- Input: `serviced_fasers`, in which W-01 is due on 5 March. The disk fills at 23:00 that day,
  Polish time. At 10:00 on 6 March, open the desk and the log.
- Right answer: "Below the minimum for 10h in all." NOTES.md has "Until a new day has been saved,
  screens already show it".
- The desk said "1 team ready" and "1 below the minimum of 2". The chart said "Never below the
  minimum.", with no warning. It came right once there was space. Unlike the first bug of the
  review above, this needs no change of clock.

### For the owner to decide
Each of these looks deliberate, or is named in README.md or NOTES.md, but could hurt a user.
- **A service that's signed in by mistake can't be put right.** With "This included the periodic
  service" ticked in error and signed, the set counts for a whole new interval, and the chief is
  refused its true date. The same goes for a service that was recorded while the clock was 30 days
  fast, and signed once it was right. On 1 March that set's last service was 31 March, and it was
  due on 30 April, 60 days off with an interval of 30.
- **Sending work back loses the day of its service.** W-01 is serviced and recorded on 1 March, and
  sent back on 11 March for a loose strap. If the new record ticks the service, the set is due on
  10 April, ten days late. If it doesn't, the set is overdue. Nothing gives 31 March.
- **A sign-in beats an objection that's being typed.** While Ola writes "Fails leak test" under
  "Send back" on the desk, Piotr signs the set in, and it counts. She's told only that the page has
  changed and her text may not have been saved, and has to think of reporting the set herself.
- **A data file that's cut short brings unusable sets back.** With the last 1,500 bytes of its
  journal gone, the server started without three "unusable" reports, and the desk had 2 teams in
  place of 1. The store says so in the server's log, but no screen does.
- **People counts an invitation as a mechanic, even an expired one.** With one active mechanic and
  one who was invited eight days ago, it has no "needs two mechanics" warning, while the desk says
  that nobody can sign a set in until the chief appoints another.
- **A desk in a background tab keeps an old count in its title.** It said "2 teams ready" two hours
  after they had fallen to 1. It catches up when it's shown.
