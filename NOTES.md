# Notes

## Rules that always hold
1. A set counts only while it's on the rack, isn't retired or overdue, and has no open "unusable"
   report. It never counts once its due date has passed.
2. A team is a full number of counting sets of one model. Sets of different models never add up to
   a team.
3. A set that's reported unusable stops counting at once. No report is refused or held back because
   of what it does to the number of teams.
4. Minor work never starts if it would leave fewer teams than the chief's minimum, even when two
   mechanics act together. That's any work on a set that still counts, routine service too. Work on
   an unusable or overdue set never has to wait.
5. A set leaves the bench only when a mechanic signs in its recorded work. Nobody who has had the
   set on their bench since it left the rack may do that.
6. No take-over removes a set's last possible signer, and the page gives that reason in place of the
   button. A possible signer is a mechanic who has accepted their invitation, isn't disabled, and
   hasn't had the set during this job.
7. A reported defect is never changed or withdrawn. It closes only when a repair that names it is
   signed in.
8. A set that returns from retirement keeps its defects and any unfinished job, and gains an
   "unusable" defect in the chief's name: "Back from retirement. Check it before use." So it doesn't
   count until a later repair of that has been recorded and signed in.
9. An overdue set counts again only when one mechanic has recorded its service and another has
   signed it in. No new interval, date or model makes it count.
10. Recording work again never makes its service later. A service's day is the earliest on which a
    record included it since the set left the rack, whatever was sent back, reopened or taken over.
11. Every change to a set, an interval, the minimum or the team size is logged, and so is every
    renaming. Each set in a batch has its own entry. An entry says what happened, and has the true
    teams before and after. It's in the name of whoever made the change, and what midnight does is
    in no person's. The log is never rewritten.
12. The desk lists every set that needs work. A repair that would complete another team is never
    below one that wouldn't, and a minor job is said to wait just when the bench would refuse it for
    the minimum.
13. If nobody does anything, each day's teams are what the outlook said they would be.
14. No set is taken that the mechanic wasn't shown.
15. No chief replaces a last service that changed after their dialog opened, even if it was changed
    back, without first being told each such set and its new date.
16. The chart says "Never below the minimum." only if no change that stands in its time left us
    below it, and the desk doesn't say that we're below it now.
17. Nobody outside the brigade sees or changes anything, and those in it do only what this table
    gives their role.

| | Rescuer | Mechanic | Chief |
|-|-|-|-|
| See the desk, the outlook, the sets and the log | yes | yes | yes |
| Report a defect | yes | yes | yes |
| Take a set to the bench, record a repair, sign one in or send it back | | yes | |
| Set the minimum and the team size, and keep the list of models and sets | | | yes |
| Set service intervals, and enter last services | | | yes |
| Invite and rename people, give roles, disable accounts and see email addresses | | | yes |

## Other rules

### Teams and the register
- There's one team size, for every model.
- The chief may raise the minimum above what the brigade has. Work that's already on the bench goes
  on. While the brigade is below the minimum, a spare's minor work waits too.
- The minimum doesn't stop the chief from retiring a set or correcting its model. The page takes no
  reports on one that's retired.
- A new set counts at once. Up to 200 can be added at a time, and either all are added or none.
- With several models, none is chosen until the chief picks one, for each batch. Before anything is
  saved, the chief is shown the model, how many sets and every number as it will be saved, and
  confirms or goes back to what they typed.
- A set's number and a model's name are saved with single spaces, plain hyphens and no invisible
  characters. No two sets then share a number, and no two models a name, whatever their case.
- A model can be removed only if it has no sets.

### People
- An invitation or a renaming is refused if it gives someone another person's name, compared as set
  numbers are. Invited and disabled people count. People who share a name in older data may keep it.
- The renaming of a person or a model is logged with the old name and the new, and the log then
  shows the person's new name on their earlier entries too. Inviting an address again under another
  name is a renaming.
- A chief who is added by ADMIN_EMAIL is called "Chief", or "Chief 2" and so on if that's taken.

### Reports and the bench
- A report, a record of work or a reason has up to 500 characters.
- A mechanic may take over a set from another's bench, and may always take back one that they've
  already had during this job.
- Only a take-over is refused for want of a signer. If a set is left without one, the desk and the
  set's screen tell everyone that nobody can sign it in until the chief appoints another mechanic.
  They say so too if the work is unfinished and the only mechanic left would have to sign it.
- A decision about a set is refused once if the set has changed since it was shown, or if taking it
  has since come to cost a team, or ceased to.
- A repair needn't fix every defect, or any. A set that was taken or reported by mistake goes the
  same way: a record, and a second signature.
- Any mechanic may send a recorded repair back, with a reason, to whoever had the set last.

### The screens
- The page is in English. Polish names and reports are kept and searched as they're typed.
- Repairs are listed by how few sets their model lacks for its next team, and those that can't lead
  to a team go last. In a tie, a team that the bench isn't yet seeing to goes first, and then the
  set with the oldest open "unusable" report. An overdue set is listed as if it had been reported
  unusable when it became overdue. A set whose recorded work leaves it unusable or overdue isn't
  being seen to.
- Each minor job is judged as if it were the next to start.
- A "What if" step leaves the plan for good once it has come true, which is when its set counts
  again, or stops counting. A sign-in that leaves the set unusable or overdue doesn't make
  "Get back" true.
- The chart covers the last two weeks, or the time since the first entry if that's less. Setting up
  counts as time below the minimum, but sets that are added together are one change. A shortfall
  with no length is "less than a minute".
- On the chart, no entry stands later than one that was written after it, or later than now. The
  log keeps its own times.
- With a full disk, the server still starts, and shows the desk to those who are signed in. It
  refuses what it can't save, and takes changes again once there's space, with no restart.

### The service calendar
- A model may have a service interval of 14 to 730 days. A set's due date is its last service plus
  that interval. Days are Polish time, whatever the server's or the reader's zone.
- The chief enters or corrects a last service, for one set or many, until that set has had a service
  signed in here. A date can't be in the future, and can't be removed. If one set in a batch is
  refused, none changes. Dates and intervals are logged with the old value and the new.
- "Enter last service" is about the sets that it opened with, whatever happens to the list behind
  it. A date that has changed refuses just one save, and the chief keeps what they typed. A report
  refuses none.
- A set without a date counts. If its model has an interval, the desk lists it under "No service
  date".
- From seven days before its date, a set that counts is a minor job, and waits like any other.
- A set counts through the end of its due date. At midnight it's overdue, whatever the minimum, even
  on the bench. Its entry has the missed date. Sets that run out together are logged one after
  another, so a lost team shows on just one of them.
- An overdue entry that midnight didn't cause has the name of the chief, for an interval, a date, a
  model or a return, or of the signer of a service that was already too old.
- A server that was off catches up before it serves, and dates each entry at the midnight that it
  missed. Until a new day has been saved, the screens and the chart already show it, but nothing
  that depends on a date is decided. Reports are still taken, and logged with the earlier day's
  teams.
- An overdue set that's also unusable, in the workshop or retired has that as its status, and is
  marked "Service overdue" beside it.
- A retired set doesn't become overdue until it returns. One that was overdue already stays so.
- A record of work says whether it included the periodic service. Any job may, early too. The form
  always starts unticked, and shows the day that the service would keep from an earlier record.
  With the tick, the signer is shown the service's day.
- Once a service is signed in, its day is the last service. That ends being overdue, unless the new
  date has passed too.
- If a new interval, date or model would make sets overdue, the chief is first shown which, and the
  teams before and after, and confirms or goes back. It's refused if those have changed since.
- The outlook starts today. A set that's in the workshop never comes back in it.
- The desk warns of the first day that takes the teams below the minimum, and names the sets that
  run out by then. It gives no such warning while the brigade is already below the minimum.

### Taking due sets together
- A due set isn't retired or in the workshop, and is overdue, or due for service today or in the
  next seven days, whatever its defects. An overdue set's date is the one that it missed.
- A mechanic has "Take due sets" at the rack of each model with two or more. It shows them with
  their dates, earliest first and ties by number, and the teams before and after. Nothing is saved
  until the mechanic confirms.
- They go to that mechanic's bench in that order, each as a job of its own. The mechanic is told
  which were taken, and how many teams there are now.
- A set that counts is shown as "Must wait", and stays on the rack, if taking it after those above
  it would leave fewer teams than the minimum. The rest still go. If all must wait, there's nothing
  to confirm.
- None is taken, and they're shown afresh, if there's any change in which sets are due, their dates,
  which must wait, or the teams before or after, or if one of them has gained an entry in the log.
  If only one is due by then, it can still be confirmed.
