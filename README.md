# Enough Sets for a Team

The defect desk of a mine rescue workshop, written in Stet. Rescuers report defects in their breathing sets, mechanics repair them, and a second mechanic signs each one back in. The desk counts the complete teams, puts first the repairs that would complete another, and says which minor jobs must wait. It keeps the calendar of periodic services too: a set that's past its date doesn't count, and the outlook has the teams for the next 30 days. A mechanic can take a model's due sets to the bench in one go. "What if" tries several repairs and services together, and the log shows what each change did to the teams. NOTES.md has the rules.

## Starting it
    ADMIN_EMAIL=chief@example.com ADMIN_PASSWORD=a-password stet run --watch

Open http://127.0.0.1:8081 and sign in with those, as the chief. Add models and sets under Brigade, and then invite rescuers and at least two mechanics under People. `stet run` prints each invitation's link in place of mailing it. Chiefs can demote or disable each other. `--watch` and the tests need Node 22.15 or later.

When you add sets, only commas and new lines separate their numbers. A space doesn't, so "KW 7" is one set, and so is "A-1 A-2". "W-01..W-12" stands for all twelve.

To start the service calendar, give a model its interval under Brigade. Then tick sets under Sets and enter their last service. Keep the server's clock right: a set that a fast clock makes overdue needs a service like any other.

Reports aren't limited, and thousands on one set can fill the disk. If an account floods them, the chief can disable it under People.

    stet prove              # proves the claims
    stet test --scripts     # runs the tests, and then the built server

## What's proved
"Counts", "teams" and "must wait" mean what src/brief.stet says. It defines them from the saved sets, without the server's indexes or its arithmetic.

For every change that the server can make, including any that's added later:
- Minor work never starts if it would leave fewer teams than the minimum.
- Only a mechanic does bench work. A set leaves the bench only with a recorded repair, signed in by a mechanic who hasn't had it since it left the rack.
- No take-over removes the last active mechanic who could sign a set in.
- A defect closes only when a repair that names it is signed in.
- A set that returns from retirement gains an "unusable" defect, so it doesn't count until a repair that names that is signed in.
- No set is left counting once its due date is before the saved day, and none becomes overdue unless it's in service and past its date.
- A set stops being overdue only when a recorded service is signed in, which takes a second mechanic.
- A last service changes only to the day on which a service that's being signed in was recorded, or by the chief, to a day that isn't in the future, before any has been signed in.
- Only the chief changes the minimum, the team size, the models and their intervals, or a set's number, model or retirement. No set is ever deleted, or left without a model.
- Nobody is given a name that someone else has.
- Every change to a set, an interval, the minimum or the team size gets an entry in the log, and so does every renaming of a person or a model. The log is only added to, and each entry is in the name of whoever made the change, if anyone did.
- An entry names something that really happened, and has the true minimum. Its time is that of the change, or for an overdue set the midnight after its date. It has the true teams before and after. For an added set, an interval, a date or an overdue set, which can come several to a change, that's proved only of the functions that save one. For sets that are taken together, it's proved only of "Take due sets", below.

For what people do today:
- A report of up to 500 characters on a set that exists is never refused, and is saved as it was made. After an "unusable" one the set doesn't count, and a milder one doesn't change whether it counts.
- Each step at the bench goes through just when it's that mechanic's turn and their screen and the saved day are up to date. The only other refusals are of minor work that must wait, of a take-over by a set's last possible signer, and of a record that names a defect which the set doesn't have. So work on an unusable or overdue set never waits for the minimum, and any mechanic who hasn't had the set can sign it in, unless it has been retired. There may be no such mechanic.
- A sign-in closes just the defects that its repair names. It changes the last service just when the record includes one, and then leaves the set overdue just when the new date has passed too.
- The chief can retire a set or bring it back just when their screen and the saved day are up to date, whatever the minimum. One that's brought back keeps its defects and its job, and the teams stay as they were.

For "Take due sets":
- Only a mechanic can use it. The mechanic is shown just that model's due sets, each once, with its true date and earliest first, and the true teams before and after.
- A set is shown as having to wait just when it counts, and taking it after those above it would leave fewer teams than the minimum. So no unusable or overdue one is left behind.
- Confirming goes through just when the saved day is up to date, the server would show the same again, and some set needn't wait.
- Then each set that was shown and needn't wait is on that mechanic's bench, as a job of its own. No other set changes.
- The log gains one entry for each of those, in that mechanic's name, and no others. Each has the true teams before and after its turn in the order shown, and the reply has the true teams before and after them all.

For the days to come:
- The outlook has today and the next 30 days. Each day's teams are made of the sets that count now and won't be past their date.
- If nobody does anything, those are the teams that the desk has on that day, and that are saved when the day turns. That holds after any number of midnights, with the server on or off.

For what the server sends to the desk, and to a set's own screen, as of the day that its clock gives:
- The number of teams is each model's counting sets, divided by the team size and rounded down.
- A set is shown with its true status and dates, whether it's due soon, overdue or without a date, all of its open defects, who has it and the work that they recorded, with any service. It says "must wait" just when the minimum would refuse it, and offers just the steps that are that person's turn.
- It says that nobody can sign a set in just when the active mechanics couldn't get that done, and tells a mechanic just when they're its last possible signer.
- A set's forecast is the number of teams once it's taken away, or counts again, and allows for a recorded repair that leaves it unusable or overdue. When it's taken for minor work or signed in, that's what the teams then are, if nothing else has changed.
- The desk's four lists have each set that's unusable or overdue, due for attention or soon for service, on the bench or awaiting sign-off, once and in the right list.
- A repair is said to complete a team just when it would, and is never below one that wouldn't. A minor job that must wait is never above one that needn't.

### Where the proofs stop
- They take Stet's store on trust, including that it makes changes one at a time, and its accounts for who is calling.
- They're about calls that return. "Goes through" and "never refused" are about the workshop's code and rules. A panic or a full disk could still stop a call.
- They end at the server's reply. The page isn't proved.
- They trust the server's clock. That a moment is given its Polish day, and that the saved day is turned at midnight and at each start, are only tested.
- The saved day turns a few milliseconds after midnight, within two seconds if the clock is set, and later if the disk is full. Meanwhile the desk, the sets and the outlook show the new day, and bench work and changes to the register's dates, models and retirements wait. A report, new sets, a new policy or a renaming is still saved, and logged with the earlier day's teams.
- "Active mechanics" means a list that the server copies from the accounts at each change and each start. That it has the right people is only tested.
- The rules are about changes, so they say nothing of rows that another release saved. A start does check that those sets have models.
- Nothing can tell that two accounts are one person, that a signer really looked at the set, or that a report is true. Work on a set that's reported unusable is a repair, so it doesn't wait for the minimum.

## What's checked, but not proved
- A screen is out of date if its set has gained an entry in the log, or has come to cost a team or ceased to. That each change to a set raises its count of entries is checked on every change.
- That no repair recorded earlier names a new defect, such as the one from a set's return, is checked on every change.
- That a change's entries add up to what it did to the teams is checked on every change. Nothing else covers the teams on an overdue entry that follows a sign-in, a return or a corrected model.
- That sets which are taken together have one such entry each, whose teams follow on from the one before it in the log, is checked on every change.
- That the chief was shown just the sets that a change makes overdue, and the teams, is checked on every such call, by working them out again. That they're worked out rightly is only tested.
- The store checks on every change that no two sets share a number, and no two models a name.
- The compiler checks that no change skips its proof, and that of the app's own code only src/people.stet looks up an account, which is where email addresses are.

## What's only tested
- All that the page shows, "What if" included, and how it knows that a step has come true.
- Which sets the outlook and the desk's warning name, that the desk is sent that warning and the "No service date" list, and that the interval or date which is saved is the one that the chief typed.
- Which racks have "Take due sets", that due sets with one date go by number, and that their entries stand in the log in the order shown.
- The rest of the lists' order, sets that are due soon included, which sets are "already in the workshop", who else has worked on a set, which sets are drawn on each rack, the teams "with every set back", and what would free a minor job.
- Reading and searching the log, the chart, and the notes that the server words itself.
- Adding and correcting sets and models, that the sets which are added are those that the chief was shown, which numbers and names count as the same, and that the policy which is saved is the one that the chief typed.
- That an invitation or a renaming with a free name goes through, and the name that a new chief gets.
- That a stranger sees nothing, that only the chief manages accounts, and that no reply to anyone else depends on an email address.
- Two people acting at once, lost replies, restarts, a full disk at midnight and a clock that's set. The races run on the real routes and store, in about fifty orders each.

Generated shifts, in which days pass and sets run out, are also compared with a plain account of the brief, which shares no code with the server or the proofs. So are generated jobs during which mechanics accept, are disabled or change roles.

## Reading the code
Start with share/readiness.stet, which is the arithmetic of teams, and src/breathing_set.stet. src/calendar.stet turns the days, src/state.stet is what's saved, src/rules.stet what every change has to obey, src/brief.stet the terms that the claims use, and src/access.stet who may do what. The screens are in site/src/. No table is private, since the whole brigade may see all of them, and email addresses are kept with the accounts.

The page uses Stet's look, data tables, dialogs, toasts, menus, combobox and icons. It leaves out extra/sortable, since the work is ordered by its effect and not by hand, and tooltips, since a phone has no pointer and each set is a link to its details. The racks and the chart are drawn by hand, as Stet has no part for them. The outlook is a plain list and not a data table, which would make each of its 31 days a card on a phone. So is the list of due sets, whose order is the one they go in and mustn't be sorted or paged.

## Putting it online
Stet's pages are experimental.

For a hosting service, run `stet release --verify --target x86_64-linux-gnu` and then `stet deploy docker`, which adds a Dockerfile and out/backup. Ship everything in out/, and give it these settings. `stet doc DEPLOY BACKUPS` has the rest.
- HOST=0.0.0.0 serves other machines, and PORT is 8080 by default. HOSTS lists the names that people call it by, separated by commas, such as sets.example.com or a router's nas.lan or nas.fritz.box. The server refuses any other, apart from an address or a local name such as localhost.
- STET_BEHIND_PROXY=https says that a proxy in front of it handles TLS. With no proxy, as on a local network, set it to `none`. Passwords and cookies then travel unencrypted.
- DATA is the folder that it saves in, which has to be on a disk that lasts. After the first start, set DATA_THERE=1, so that it won't start empty if that disk is missing. Back it up with `out/backup --from FOLDER --to NEW_FOLDER`, and never with cp.
- ADMIN_EMAIL and ADMIN_PASSWORD add the chief. Use an address that's yours, since its mail can reset the password. If no chief can sign in, a new address adds another.
- SMTP is the mail relay's HOST:PORT, and SMTP_LOGIN is user:password@HOST if it needs a login. MAIL_FROM is the sender's address, and SITE_URL is where a mail's links lead.

Back up before an upgrade, since an earlier release may refuse data that a later one has opened.

It won't start on data from an earlier release in which two sets or two models differ only in their spaces, dashes or invisible characters. Its log has their ids, and the chief can correct one of each pair in that release.
