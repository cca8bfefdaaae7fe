# Notes

## Open questions
None.

## Rules that always hold
1. A set counts only while it's on the rack, isn't retired, and has no open "unusable" report.
2. A team is a full number of counting sets of one model. Sets of different models never add up to
   a team.
3. A set that's reported unusable stops counting at once. No report is refused or held back because
   of what it does to the number of teams.
4. Minor work never starts if it would leave fewer teams than the chief's minimum, even when two
   mechanics act together. Minor work is any work on a set that still counts, routine service too.
5. The repair of an unusable set never has to wait for the minimum.
6. A set leaves the bench only when a mechanic signs in its recorded repair.
7. Nobody signs off their own repair. That goes for everyone who has had the set on their bench
   since it left the rack.
8. A reported defect is never changed or withdrawn. It closes only when a repair that names it is
   signed in.
9. A repair that would complete another team is never listed below one that wouldn't.
10. Only the chief sets the minimum and the size of a team, and keeps the list of models and sets.
11. Every change to a set, to the minimum or to the team size is logged in the name of whoever made
    it. An entry says what happened and what it did to the teams, and the log is never rewritten.
12. Nobody outside the brigade sees or changes anything, and only the chief sees email addresses.
13. The desk lists every set that needs work, and says that a minor job must wait just when the
    bench would refuse it for the minimum.
14. A set that returns from retirement doesn't count until one mechanic has recorded its check and
    another has signed it in.
15. No take-over removes a set's last possible signer.
16. Nobody's name changes without an entry in the log.

| | Rescuer | Mechanic | Chief |
|-|-|-|-|
| See the desk, the sets and the log | yes | yes | yes |
| Report a defect | yes | yes | yes |
| Take a set to the bench, record a repair, sign one in or send it back | | yes | |
| Set the minimum and the team size; add, correct and retire sets | | | yes |
| Invite people, give roles and disable accounts | | | yes |

## Other rules
- Nobody joins by themselves. The chief invites each person.
- The chief does no bench work.
- There's one team size, for every model.
- The page is in English. Polish names and reports are kept and searched as they're typed.
- A new brigade starts with five sets to a team and a minimum of two teams.
- The chief may raise the minimum above what the brigade has. Work that's already on the bench goes
  on.
- While the brigade is below the minimum, a spare's minor work waits too.
- A report is always believed, even if its author then takes the set.
- Reports aren't limited in number.
- A report, a record of work or a reason has up to 500 characters.
- A new set counts at once. Up to 200 can be added at a time, and either all are added or none.
- With several models, none is chosen until the chief picks one, for each batch. Before anything is
  saved, the chief is shown the model, how many sets and every number as it will be saved, and
  confirms or goes back to what they typed.
- A set's number and a model's name are saved with single spaces, plain hyphens and no invisible
  characters. No two sets then share a number, and no two models a name, whatever their case.
- A model can be removed only if it has no sets.
- A mechanic may take over a set from another's bench. Both then count as having worked on it. It's
  refused if no active mechanic would be left to sign the set in, and the page gives that reason in
  place of the button. Active means that they've accepted their invitation and aren't disabled. A
  mechanic may always take back a set that they've already had during this job.
- Nothing else is refused for want of a signer. The desk and the set's screen then tell everyone
  that nobody can sign it in until the chief appoints another mechanic. They say so too if the work
  is unfinished and the only active mechanic is the one who would have to sign it.
- A decision about a set is refused once if the set has changed since it was shown, or if taking it
  has since come to cost a team, or ceased to.
- A repair needn't fix every defect, or any. Those that it leaves stay open after it's signed in.
- A set that was taken or reported by mistake goes the same way: a record, and a second signature.
- Any mechanic may send a recorded repair back, with a reason, to whoever had the set last.
- Repairs are listed by how few sets their model lacks for its next team, and those that can't lead
  to a team go last. In a tie, a team that the bench isn't yet seeing to goes first, and then the
  set with the oldest open "unusable" report. A set whose recorded repair leaves it unusable isn't
  being seen to.
- Minor jobs that cost no team are listed first, and those that must wait last. Each is judged as if
  it were the next to start.
- The minimum doesn't stop the chief from retiring a set or correcting its model. A set is never
  deleted, and the page takes no reports on one that's retired.
- A set that returns to service keeps its defects and any unfinished job, and gains an "unusable"
  defect in the chief's name: "Back from retirement. Check it before use." That closes like any
  other, so a repair that was recorded earlier doesn't close it.
- An invitation or a renaming is refused if it gives someone another person's name, compared as set
  numbers are. Invited and disabled people count. People who share a name in older data may keep it.
- Only the chief renames a person or a model. That's logged with the old name and the new, and the
  log then shows the person's new name on their earlier entries too. Inviting an address again under
  another name is a renaming.
- A chief who is added by ADMIN_EMAIL is called "Chief", or "Chief 2" and so on if that's taken.
- A "What if" step leaves the plan for good once it has come true, which is when its set counts
  again, or stops counting. A sign-in that leaves the set unusable doesn't make "Get back" true.
- The chart covers the last two weeks, or the time since the first entry if that's less. Setting up
  counts as time below the minimum.
