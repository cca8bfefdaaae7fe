# Enough Sets for a Team

The defect desk of a mine rescue workshop, written in Stet. Rescuers report defects in their breathing sets, mechanics repair them, and a second mechanic signs each one back in. The desk counts the complete teams, puts first the repairs that would complete another, and says which minor jobs must wait. "What if" tries several repairs and services together, and the log shows what each change did to the teams. NOTES.md has the rules, and the open questions.

## Starting it
    ADMIN_EMAIL=chief@example.com ADMIN_PASSWORD=a-password stet run --watch

Open http://127.0.0.1:8081 and sign in with those, as the chief. Add models and sets under Brigade, and then invite rescuers and at least two mechanics under People. `stet run` prints each invitation's link in place of mailing it. Chiefs can demote or disable each other. `--watch` and the tests need Node 22.15 or later.

    stet prove              # proves the claims
    stet test --scripts     # runs the tests, and then the built server

## What's proved
For every change that the server can make, including any that's added later:
- Minor work never starts if it would leave fewer teams than the minimum.
- Only a mechanic does bench work. A set leaves the bench only with a recorded repair, signed in by a mechanic who hasn't had it since it left the rack.
- A defect closes only when a repair that names it is signed in.
- Only the chief changes the minimum, the team size, the models, or a set's number, model or retirement. No set is ever deleted.
- The log is only added to, and each entry is in the name of whoever made the change.

For the functions that decide:
- The workshop's rules never refuse a report on a set that exists, and after an "unusable" one the set doesn't count.
- A set counts just when it's on the rack, isn't retired and has no open "unusable" report.
- The number of teams is each model's counting sets, divided by the team size and rounded down.
- The minimum holds up nothing but minor work that would leave too few teams.
- One set more adds a team just when it's the last that its model lacks, and one less costs a team just when its model has no spare.
- The list of repairs has as many rows as there are unusable sets waiting, and one that would complete a team is never below one that wouldn't.

The proofs take Stet's store on trust, including that it makes changes one at a time.

## What's only tested
- All that the page shows, and the code that carries those functions' answers to it. That includes each set's forecast, the rest of the lists' order, "What if", the log's figures and the chart.
- That allowed work goes through. Generated shifts are compared with a plain account of the brief.
- That a stranger sees nothing, and that only the chief sees email addresses and manages accounts.
- Two people acting at once, screens that are out of date, lost replies and restarts.

That every change to a set is logged is checked on every change, and isn't proved. Nothing can tell that two accounts are one person, or that a signer really looked at the set.

## Reading the code
Start with share/readiness.stet, which is the arithmetic of teams, and src/breathing_set.stet. src/state.stet is what's saved, src/rules.stet what every change has to obey, and src/access.stet who may do what. The screens are in site/src/. No table is private, since the whole brigade may see all of them, and email addresses are kept with the accounts.

The page uses Stet's look, data tables, dialogs, toasts, menus, combobox and icons. It leaves out extra/sortable, since the work is ordered by its effect and not by hand, and tooltips, since a phone has no pointer and each set is a link to its details. The racks and the chart are drawn by hand, as Stet has no part for them.

## Putting it online
Stet's pages are experimental.

For a hosting service, run `stet release --verify --target x86_64-linux-gnu` and then `stet deploy docker`, which adds a Dockerfile and out/backup. Ship everything in out/, and give it these settings. `stet doc DEPLOY BACKUPS` has the rest.
- HOST=0.0.0.0 serves other machines, and PORT is 8080 by default. HOSTS lists the names that people call it by, separated by commas, such as sets.example.com or a router's nas.lan or nas.fritz.box. The server refuses any other, apart from an address or a local name such as localhost.
- STET_BEHIND_PROXY=https says that a proxy in front of it handles TLS. With no proxy, as on a local network, set it to `none`. Passwords and cookies then travel unencrypted.
- DATA is the folder that it saves in, which has to be on a disk that lasts. After the first start, set DATA_THERE=1, so that it won't start empty if that disk is missing. Back it up with `out/backup --from FOLDER --to NEW_FOLDER`, and never with cp.
- ADMIN_EMAIL and ADMIN_PASSWORD add the chief. Use an address that's yours, since its mail can reset the password. If no chief can sign in, a new address adds another.
- SMTP is the mail relay's HOST:PORT, and SMTP_LOGIN is user:password@HOST if it needs a login. MAIL_FROM is the sender's address, and SITE_URL is where a mail's links lead.
