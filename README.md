# Enough Sets for a Team

The defect desk of a mine rescue workshop, written in Stet. Rescuers report defects in their breathing sets, mechanics repair them, and a second mechanic signs each one back in. The desk counts the complete teams, puts first the repairs that would complete another, and says which minor jobs must wait. It keeps the calendar of periodic services too: a set that's past its date doesn't count, and the outlook has the teams for the next 30 days. A mechanic can take a model's due sets to the bench in one go. "What if" tries several repairs and services together, and the log shows what each change did to the teams. NOTES.md has the rules.

## Starting it
    ADMIN_EMAIL=chief@example.com ADMIN_PASSWORD=a-password stet run --watch

Open http://127.0.0.1:8081 and sign in with those, as the chief. Add models and sets under Brigade, and then invite rescuers and at least two mechanics under People. `stet run` prints each invitation's link in place of mailing it. Chiefs can demote or disable each other. `--watch` and the tests need Node 22.15 or later.

When you add sets, only commas and new lines separate their numbers. A space doesn't, so "KW 7" is one set, and so is "A-1 A-2". "W-01..W-12" stands for all twelve.

To start the service calendar, give a model its interval under Brigade. Then tick sets under Sets and enter their last service. Keep the server's clock right: a set that a fast clock makes overdue needs a service like any other.

A service has the earliest day on which a record included it, since the set left the rack. So one that's really done again in the same visit keeps the earlier day, and the set falls due sooner than it need. A record from an earlier release that still awaits its signature keeps the day that it shows, unless it's sent back and recorded again.

On the log's chart, times near a change of clock are approximate, since no entry stands later than one that was written after it, or later than now. So a shortfall may look shorter or longer than it was, and an entry from a clock that's over two weeks slow moves all the earlier ones off the chart.

Reports aren't limited, and thousands on one set can fill the disk. If an account floods them, the chief can disable it under People.

    stet prove              # proves the claims
    stet test --scripts     # runs the tests, and then the built server

## What's proved
A set "counts" while it's on the rack, isn't retired or overdue, and has no open "unusable" report. "Minor work" is any work on a set that counts. src/brief.stet defines such terms for the proofs, apart from the server's own arithmetic.

For every change that the server can make, including any that's added later:
- Minor work never starts if it would leave fewer teams than the minimum.
- Only a mechanic does bench work. A set leaves the bench only with a recorded repair, signed in by a mechanic who hasn't had it since it left the rack.
- No take-over removes the last active mechanic who could sign a set in.
- A defect closes only when a repair that names it is signed in.
- A set that returns from retirement gains an "unusable" defect, so it doesn't count until a repair of that is signed in.
- No set counts after its due date. None becomes overdue before then, or while it's retired.
- A set stops being overdue only when a second mechanic signs in its recorded service.
- Recording work again never makes its service later. A record that includes the service is given the earliest day on which one did since the set left the rack, as the log has them.
- Signing in a service makes that day the set's last service. Until the first of those, the chief may enter a date that isn't in the future. Nothing else changes that date.
- Only the chief changes the minimum, the team size, the models and their intervals, or a set's number, model or retirement. No set is ever deleted, or left without a model.
- Nobody is given a name that someone else has. Which spellings count as the same name is only tested, and letters that merely look alike count as different.
- Every change to a set, an interval, the minimum or the team size is logged, and so is every renaming of a person or a model.
- The log is only added to, and each entry is in the name of whoever made the change, if anyone did.
- An entry names something that really happened, and has the true minimum. Its time is that of the change, or for an overdue set the midnight after its date.
- An entry has the true teams before and after. If it's for a new set, an interval, a date, an overdue set or sets taken together, that's proved only of today's code, and with one exception, under "What's checked".

For what people do today:
- A report of up to 500 characters on a set that exists is never refused, and is saved as it was made. After an "unusable" one the set doesn't count, and a milder one doesn't change whether it counts.
- A step at the bench goes through just when it's that mechanic's turn and their screen is up to date, with three exceptions. Minor work may have to wait, a set's last possible signer can't take it over, and a record can't name a defect that the set doesn't have.
- So work on an unusable or overdue set never waits for the minimum. Any mechanic who hasn't had the set can sign it in, unless it has been retired, though there may be no such mechanic.
- A sign-in closes just the defects that its repair names. After a service, the set is overdue just when its new due date has passed too.
- The chief can retire a set or bring it back just when their screen is up to date, whatever the minimum. One that's brought back keeps its defects and its job, and the teams stay as they were.
- A last service that the chief enters is saved only if each set's date is still as the page says that the chief saw it. Then each of those sets has the date that was sent, and no other set's changes.

For "Take due sets":
- Only a mechanic can use it. The mechanic is shown just that model's due sets, each once, with its true date and earliest first, and the true teams before and after.
- A set is shown as having to wait just when it counts, and taking it after those above it would leave fewer teams than the minimum. So no unusable or overdue one is left behind.
- Confirming goes through just when what was shown is still true, and some set needn't wait.
- Then each set that was shown and needn't wait is on that mechanic's bench, as a job of its own. No other set changes.
- The log gains one entry for each of those, in that mechanic's name, and no others. Each has the true teams before and after its turn in the order shown, and the reply has the true teams before and after them all.

For the days to come:
- The outlook has today and the next 30 days. Each day's teams are made of the sets that count now and won't be past their date.
- If nobody does anything, the desk has just those teams when that day comes, even if the server was off meanwhile.

For what the server sends to the desk, and to a set's own screen:
- The number of teams is right: each model's sets that count are divided by the team size and rounded down, and those are added up.
- A set is shown with its true status and dates, all of its open defects, who has it, the work and any service that they recorded, and the day that a new record of the service would keep. So is whether it's due soon, overdue or without a date.
- It says "must wait" just when the minimum would refuse it, and offers just the steps that are that person's turn.
- It says that nobody can sign it in just when the active mechanics couldn't get that done, and tells a mechanic just when they're its last possible signer.
- It has the true number of teams that there would be once it's taken away, or is back. That allows for a recorded repair that leaves it unusable or overdue. When it's taken for minor work or signed in, those are the teams, if nothing else has changed.
- Each set that needs work or is in the workshop is in just one of the desk's four lists, and the right one: repairs, minor jobs, on the bench or awaiting sign-off.
- A repair is said to complete a team just when its set would, by counting again. It's never listed below one that wouldn't. The rest of the repairs' order isn't proved.
- Minor jobs are in three groups: those that cost no team, those that cost one, and those that must wait, whatever they'd cost. In each, the sets that are due soon come first, earliest date first.

For the chart:
- Once the log has an entry, the chart is sent a shortfall whenever the desk is below the minimum, whatever the clock has done, and even if the new day hasn't been saved.

### Where the proofs stop
- They end at the server. The page isn't proved, so "shown" means what the server sent, and "their screen" what the page sends back. It isn't proved that those are what the person saw.
- They take Stet's store on trust, including that it makes changes one at a time and keeps the log in the order that it was written, and its accounts for who is calling.
- "Goes through" and "never refused" are about the workshop's code and rules. A panic or a full disk could still stop a call.
- They trust the server's clock. That it's read in Polish time, and that the server starts each new day at midnight or when it's next on, are only tested.
- Saving a new day takes a few milliseconds after midnight, up to two seconds if the clock is set, and longer if the disk is full. Meanwhile the desk, the sets and the outlook already show the new day. Bench work, "Take due sets" and changes to a set's details, dates or retirement or to an interval wait. Other changes, such as a report, are still saved, and logged with the earlier day's teams.
- "Active mechanics" means a list that the server copies from the accounts at each change, and at each start unless the disk is full. That it has the right people is only tested.
- The rules are about changes, so they say nothing of data that another release saved. A start does check that those sets have models.
- Nothing can tell that two accounts are one person, that a signer really looked at the set, or that a report is true. So a mechanic who reports a set unusable can then take it, whatever the minimum.

## What's checked, but not proved
These are checked while the server runs, and a change that fails a check isn't saved:
- Each change to a set raises its count of entries in the log. A screen is out of date if that count has changed, or if taking the set has come to cost a team or ceased to.
- No repair that was recorded earlier names a new defect, such as the one from a set's return.
- A change's entries add up to what it did to the teams. That's all that covers the teams on an overdue entry which follows a sign-in, a return or a corrected model.
- Sets that are taken together have one entry each, whose teams follow on from the one before it in the log.
- When the chief's change makes sets overdue, those sets and the teams are the ones that the chief confirmed. That they're worked out rightly is only tested.
- No two sets share a number, and no two models a name.

The compiler checks that no change skips its proof, and that of the app's own code only src/people.stet looks up an account, which is where email addresses are.

## What's only tested
- All that the page shows, "What if" included, and how it knows that a step has come true.
- Which sets the outlook and the desk's warning name, that the desk is sent that warning and the "No service date" list, and that the interval or date which is saved is the one that the chief typed.
- That "Enter last service" keeps to the sets and dates that it opened with, tells the chief of each change, and then lets the save through.
- Which racks have "Take due sets", that due sets with one date go by number, and that their entries stand in the log in the order shown.
- The rest of the lists' order, which sets are "already in the workshop", who else has worked on a set, which sets are drawn on each rack, the teams "with every set back", and what would free a minor job.
- Reading and searching the log, the chart's times, its earlier shortfalls and its words, and the notes that the server words itself.
- Adding and correcting sets and models, that the sets which are added are those that the chief was shown, which numbers and names count as the same, and that the policy which is saved is the one that the chief typed.
- That an invitation or a renaming with a free name goes through, and the name that a new chief gets.
- That a stranger sees nothing, that only the chief manages accounts, and that no reply to anyone else depends on an email address.
- Two people acting at once, lost replies, restarts, a full disk at midnight or at a start, and a clock that's set. The races run on the real routes and store, in about fifty orders each.

Generated shifts, in which days pass and sets run out, are also compared with a plain account of the brief, which shares no code with the server or the proofs. So are generated jobs during which mechanics accept, are disabled or change roles.

## Reading the code
Start with share/readiness.stet, which is the arithmetic of teams, and src/breathing_set.stet. src/calendar.stet turns the days, src/state.stet is what's saved, src/rules.stet what every change has to obey, src/brief.stet the terms that the claims use, and src/access.stet who may do what. The screens are in site/src/. No table is private, since the whole brigade may see all of them, and email addresses are kept with the accounts.

The page uses Stet's look, data tables, dialogs, toasts, menus, combobox and icons. It leaves out extra/sortable, since the work is ordered by its effect and not by hand, and tooltips, since a phone has no pointer and each set is a link to its details. The racks and the chart are drawn by hand, as Stet has no part for them. The outlook is a plain list and not a data table, which would make each of its 31 days a card on a phone. So is the list of due sets, whose order is the one they go in and mustn't be sorted or paged.

## Putting it online
Stet's pages are experimental.

For a hosting service, run `stet release --verify --target x86_64-linux-gnu` and then `stet deploy docker`, which adds a Dockerfile and out/backup. Ship everything in out/, and give it these settings. `stet doc DEPLOY BACKUPS` has the rest.
- HOST=0.0.0.0 serves other machines, and PORT is 8080 by default. HOSTS lists the names that people call it by, separated by commas, such as sets.example.com or a router's nas.lan or nas.fritz.box. The server refuses any other, apart from an address or a local name such as localhost.
- STET_BEHIND_PROXY=https says that a proxy in front of it handles TLS. With no proxy, as on a local network, set it to `none`. Passwords and cookies then travel unencrypted.
- DATA is the folder that it saves in, which has to be on a disk that lasts. After the first start, set DATA_THERE=1, so that it won't start empty if that disk is missing. Back it up with `out/backup --from FOLDER --to NEW_FOLDER`, and never with cp.
- ADMIN_EMAIL and ADMIN_PASSWORD add the chief. Use an address that's yours, since its mail can reset the password. If no chief can sign in, a new address adds another.
- SMTP is the mail relay's HOST:PORT, and SMTP_LOGIN is user:password@HOST if it needs a login. MAIL_FROM is the sender's address, and SITE_URL is where a mail's links lead.

Back up before an upgrade, since an earlier release may refuse data that a later one has opened.

It won't start on data from an earlier release in which two sets or two models differ only in their spaces, dashes or invisible characters. Its log has their ids, and the chief can correct one of each pair in that release.
