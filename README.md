# Enough Sets for a Team

This is the defect desk of a mine rescue workshop. It tells the brigade how many teams it can equip with breathing sets, and how each repair or service changes that number.

Rescuers report defects, mechanics repair them, and a second mechanic signs each set back in. The desk puts first the repairs that would complete another team, and says which minor jobs must wait. It also keeps the calendar of periodic services, and its outlook shows the teams for the next 30 days. "What if" tries several jobs together, and the log shows what each change did to the teams.

A set *counts* while it's on the rack, isn't retired or overdue for its service, and has no open "unusable" report. A *team* takes a fixed number of sets that count, all of one model. *Minor work* is any work on a set that still counts. [NOTES.md](NOTES.md) has the detailed rules.

## Running it
The desk is a web app, written in Stet. You need `stet`, and Node 22.15 or later for `--watch` and the tests.

    ADMIN_EMAIL=chief@example.com ADMIN_PASSWORD=a-password stet run --watch

Open http://127.0.0.1:8081 and sign in with that address and password, as the chief. Nobody joins by themselves, so the chief invites everyone else. `stet run` prints each invitation's link in the terminal, in place of mailing it. The link has port 8080, which serves the same desk.

### A first repair
A new brigade has no sets, five sets to a team, and a minimum of two teams. Follow these steps in one browser, and look at Desk after each. To become someone else, open their link, type a password, press "Set password" and "Sign in with it", and sign in with their address.

| Who | What they do | Teams |
|-|-|-|
| The chief | Sign in. The desk says that there are no sets in service yet. | 0 |
| The chief | Under Brigade, type `Faser W-70` under Models and press "Add model". Type `W-01..W-10` under Numbers, and press "Add sets" and "Confirm". | 2 |
| The chief | Under People, use "Invite someone" to add Rafal (rafal@example.com) as a rescuer, and Marek (marek@example.com) and Ola (ola@example.com) as mechanics. | 2 |
| Rafal | Press "Report a defect". Type `W-01`, choose "Unusable", write `Torn bag` and press "Send report". The desk is now below the minimum, and says that this repair completes a team. | 1 |
| Marek | Press "Take to bench" beside W-01. | 1 |
| Marek | Press "Record repair", tick the torn bag, write `New bag` and press "Ready for sign-off". He's told that another mechanic has to sign it in. | 1 |
| Ola | Press "Sign back in", and then "I've checked it". | 2 |

`stet test src/example.tests` takes the same steps, and checks the teams after each.

### Setting up your own brigade
When you add sets, separate their numbers with commas or new lines. A space doesn't separate them, so "KW 7" is one set. To start the service calendar, give a model its interval under Brigade, and then tick sets under Sets and enter their last service. Invite at least two mechanics. You can invite more chiefs too, and they can demote or disable each other.

## What a chief can rely on
    stet prove              # proves the claims
    stet test --scripts     # runs the tests, and then the built server

### What's proved
These are proved of every change that the server can make, and `stet prove` holds any new code to them too.
- **Minor work keeps the minimum.** It never starts if it would leave fewer teams than that.
- **Nobody signs off their own work.** A set leaves the bench only with recorded work, signed in by a mechanic who hasn't had it since it left the rack. No take-over removes the last mechanic who could sign.
- **No defect gets lost.** One closes only when a repair that names it is signed in. No set is ever deleted, and one that returns from retirement gains an "unusable" defect.
- **No set counts past its due date.** None becomes overdue early, and only a signed service ends that. Recording the work again never makes the service later.
- **Only the chief changes the minimum, the team size, the models and the register.** The chief may enter a set's last service until one has been signed in, and only mechanics do bench work.
- **The log is only added to.** Every change to a set, an interval, the minimum or the team size is logged, and so is every renaming. Each entry names something that really happened, and whoever did it, if anyone did. Nobody is given another person's name.

These are proved of the calls that the server has today.
- **A report on a set is never refused,** if it has up to 500 characters. After an "unusable" one, the set doesn't count.
- **A repair never waits for the minimum,** if its set is unusable or overdue. A step at the bench goes through when it's that mechanic's turn and their screen is up to date, unless it's minor work that must wait, a take-over by the last signer, or a record of a defect that the set doesn't have.
- **The desk's figures are right.** It's sent the true number of teams, and each set's true status, defects, due date and effect on the teams. It says "must wait" just when the bench would refuse for the minimum.
- **The desk lists all the work.** A repair that would complete a team is never below one that wouldn't. Minor jobs come in three groups: those that cost no team, those that cost one, and those that must wait, whatever they'd cost. In each, sets that are due soon lead, earliest date first.
- **The outlook's teams come true** if nobody does anything, even if the server is off meanwhile.
- **The log's figures are right.** An entry has the true teams before and after, apart from one case that's named below. Once there's an entry, the chart is sent a shortfall whenever the desk has one.
- **"Take due sets" takes just the sets that were shown,** apart from any that must wait, and logs each with the true teams. "Enter last service" replaces only the dates that the page says the chief saw.

### Where the proofs stop
The proofs end at the server, so they don't show that the page draws what it's sent, or sends back what a person saw. They trust the server's clock, and Stet's accounts and store, which makes changes one at a time and keeps the log in order. They say nothing of data that another release saved, and a panic or a full disk can still stop a call. After midnight, work that depends on a date waits until the new day has been saved, which normally takes a moment. Nothing can tell that a report is true, that a signer really looked at the set, or that two accounts are one person.

### What's checked as it runs
The server checks a few more rules before it saves a change, and saves nothing if one fails. No two sets may share a number, and no two models a name. No earlier repair may name a new defect, and a change to a set has to put older screens out of date. A change's entries have to add up to what it did to the teams, and follow on from each other if sets are taken together. That sum is all that vouches for the teams on an overdue entry which follows a sign-in, a return or a corrected model. A chief's change may make overdue only the sets that the chief confirmed.

### What's only tested
- Everything that the page shows is only tested, including "What if", the chart's times and words, and the dialogs that keep to what a person saw.
- So is the rest of what the desk is sent, such as the remaining order of its lists, its warnings, its racks and the sets that the outlook names.
- So are reading and searching the log, and the notes that the server words itself.
- So is setting up. That covers saving what the chief typed, finding the sets that a change would make overdue, and deciding which spellings are the same.
- So are the accounts. Tests check that a stranger sees nothing, that only the chief manages people and sees their addresses, and that the list of mechanics who could sign is right.
- So are Polish time, turning the day at midnight, two people acting at once, lost replies, restarts and a full disk.

The tests also play generated shifts against the server, and compare it with a plain account of the rules that shares no code with it.

## Limits
- **A wrong clock or date can't be undone.** Sets that a fast clock makes overdue stay so until each has a signed service. A mistyped year does the same, and the question that confirms it doesn't show the date. The chart's times are approximate near a change of clock, and a clock that's over two weeks slow moves earlier entries off it.
- **A signed service can't be corrected,** even if it was ticked by mistake or recorded while the clock was fast. A service that's really done again in one visit keeps the earlier day. An unsigned record from an earlier release keeps the day that it shows.
- **A mechanic can get round the minimum alone,** by reporting a set unusable and then taking it. The log shows both steps.
- **A sign-in beats an objection that's still being typed.** Whoever was sending the work back then has to report the set.
- **Any account can fill the disk in seconds,** since reports aren't limited. In one trial, 1,500 long ones on a set took 1.4 GB in eight seconds, which is too soon to disable the account.
- **A data file that's cut short loses its last changes,** so unusable sets may count again. The server's own log says so, but no screen does.
- **Look-alike characters count as different,** so a second "Marek" can be spelt with a Cyrillic letter, or a second "W-01" with a full-width digit.
- **Four things on the screens can mislead.** The Status filter under Sets leaves an overdue set out of "Service overdue" if it's also unusable or in the workshop. People counts an invitation as a mechanic, even an expired one, so it may not warn that there are too few. A set that nobody can sign in is still "Already in the workshop" beside other repairs. A desk in a background tab keeps an old count in its title until it's shown.

## Reading the code
Start with share/readiness.stet, which is the arithmetic of teams, and src/breathing_set.stet. The screens are in site/src/, and the rest of the server is in src/:
- state.stet is what's saved, rules.stet is what every change has to obey, and access.stet says who may do what.
- calendar.stet has the days, and each set's dates.
- logbook.stet saves each change with its entry, log_notes.stet words the entries, and history.stet reads them.
- due_sets.stet is "Take due sets". Its two calls are in trolley.stet, whose name is in their addresses.
- brief.stet defines the terms that the claims use, apart from the server's own arithmetic. team_proofs.stet and batches.stet serve the proofs too, and none of the three runs.

No table is private, since the whole brigade may see all of them. Email addresses are kept with the accounts, and the compiler checks that of the app's own code only src/people.stet looks one up.

The page uses Stet's look, data tables, dialogs, toasts, menus, combobox and icons. It leaves out extra/sortable, since the work is ordered by its effect and not by hand, and tooltips, since a phone has no pointer and each set is a link to its details. The racks and the chart are drawn by hand, as Stet has no part for them. The outlook is a plain list and not a data table, which would make each of its 31 days a card on a phone. So is the list of due sets, whose order is the one they go in and mustn't be sorted or paged.

## Putting it online
Stet's pages are experimental.

For a hosting service, run `stet release --verify --target x86_64-linux-gnu` and then `stet deploy docker`, which adds a Dockerfile and out/backup. Ship everything in out/, and give it these settings. `stet doc DEPLOY BACKUPS` has the rest.
- HOST=0.0.0.0 serves other machines, and PORT is 8080 by default. HOSTS lists the names that people call it by, separated by commas, such as sets.example.com or a router's nas.lan or nas.fritz.box. The server refuses any other, apart from an address or a local name such as localhost.
- STET_BEHIND_PROXY=https says that a proxy in front of it handles TLS. With no proxy, as on a local network, set it to `none`. Passwords and cookies then travel unencrypted.
- DATA is the folder that it saves in, which has to be on a disk that lasts. After the first start, set DATA_THERE=1, so that it won't start empty if that disk is missing. Back it up with `out/backup --from FOLDER --to NEW_FOLDER`, and never with cp.
- ADMIN_EMAIL and ADMIN_PASSWORD add the chief. Use an address that's yours, since its mail can reset the password. If no chief can sign in, a new address adds another.
- SMTP is the mail relay's HOST:PORT, and SMTP_LOGIN is user:password@HOST if it needs a login. MAIL_FROM is the sender's address, and SITE_URL is where a mail's links lead.

Back up before an upgrade, since an earlier release may refuse data that a later one has opened.

It won't start on data from an earlier release in which two sets or two models differ only in their spaces, dashes or invisible characters. Its log has their ids, and the chief can correct one of each pair in that release.
