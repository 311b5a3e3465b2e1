# Notes

## Open questions about the spec
None.

## Rules that must always hold
1. My priority group and arrival number never change, whichever server I'm on.
2. I hold one place, however many tabs I open.
3. I'm admitted once.
4. If my server changes, nobody with a later place goes in ahead of me until my grace period has ended.
5. Nobody with a later place goes in ahead of me unless my own server says that I'm not connected.
6. Two admissions are never closer than the interval in force at the later one.
7. If I stay, and the network and at least one server keep working, I get in, however often another server drops out, even if it's my own. Rules 4 and 5 come first, and the wait in rule 9 is fixed, so in the four cases under "Unsteady servers" in README.md's Limits I may get in only once the dropping out stops.
8. If my server retires or is given up as lost, I'm moved to one that's in service, as soon as there is one.
9. A server that has been lost twice is given no student until it has stayed up for four grace periods, unless no other server is in service. One that rejoins as the only one stays in service after others join, and can be given students like any other.
10. Every run ends, however bad the network, and the command never calls the line stuck when everyone who stayed is in.
11. Nobody goes in before their group opens, or during a pause.
12. I'm never shown an estimate that ends before my group opens, even if it's rounded.
13. With `--round`, every wait that I'm shown is a whole multiple of it, and that never changes my place, my turn or when I go in.
14. In Waits, `moved` and `passed` agree with the notes that `--all` lists.

## Other rules

### Places
- An arrival number is given when a student's first request reaches the registrar, so a lost message can cost them a few places.
- Admission belongs to the student and not to a tab. All of their tabs show the same turn.
- A student counts as connected until 20 seconds after their own server last heard from any of their tabs, so one who has just left may still be admitted. Their turn is there when they come back. After a move, only the new server's word counts.
- A student who's passed keeps their place, even once a grace period has run out, and goes ahead of every later place when they're back.

### Grace periods
- Each move starts a whole grace period again, even for a student who was already absent. So one who never comes back can hold up the line for a grace period each time they're moved. The line needn't wait it out if the student reconnects, but it still protects them if they then leave again.
- A grace period starts when the registrar moves the student, which is about 3 seconds after a crash. Until then, those that the server last reported as connected keep their turn, and those that it last reported as absent can still be passed.
- A later arrival in a higher group has an earlier place, so they may go in during someone's grace period.
- If no server is left, everyone keeps their place, and their grace period starts again when one appears.

### Servers
- The registrar doesn't fail. Its messages are lost, repeated and delayed like any others, but only servers crash.
- A change to a server that's already down is ignored. One to a server that hasn't started is refused.
- A server that's kept out isn't in service, so its silence isn't another loss. Its reports and lookups are answered, with the orders that it's owed and the snapshot of the line. A newcomer who tries it gets no place there, and tries again. If it retires, the timeline shows a merge of 0 students.
- Any report shows that a server is up, even one that was overtaken, but only a new one brings it in. A lookup does neither.

### Slots and the timetable
- A slot that nobody can use is lost, and isn't made up by a burst. Openings and pauses don't shift the slots, or hold up anything but admission.
- A step of the timetable takes effect before anything else at its time, and comes first among the timeline's lines for that exact time. Ties go in the order given, so an interval that's replaced at its own time is never in force.

### Estimates
- An estimate is for the slot that the student would get if everyone ahead went in turn, given all openings, and the pause and interval in force at the snapshot. It leaves out absent students only once they're near the front. It doesn't foresee server changes or grace periods, and runs long by the age of its snapshot, usually a second.
- An estimate allows for higher groups that are still arriving, at their pace over the last 300 intervals (9 seconds at least), however few have come. That stretch shrinks at once when the interval does, and grows only as time passes. Those who arrive may use slots before the student's group opens, if their own is open.
- With `--round`, each new estimate is rounded afresh, and whether it would end before the group opens is counted from when it's shown. One that would round to more than the longest time, about 36,000 years, isn't shown.

### The report
- The report counts every student and tab of the morning, even if `--until` stops it before they come. `--away` is a share of those who don't `--quit`.
- The timeline says that a server must stay up only if it's kept out at the report that starts its count. It doesn't if that report asks to retire, or comes while no server is in service.
- "admission resumes after" needs a gap at least 2 seconds longer than the longest interval in force during it.
- A group's median estimate leaves out those who went in before they were shown one. Of two middle values, a median is the larger.

### The end of a run
- Once every tab knows its turn or has been abandoned, changes that were planned for later don't happen.
- The wait before giving up counts from the last admission or planned event, and uses the interval then in force. The planned events are the changes, the ends of pauses and cuts, the opening of tabs, and the return of a student who stepped away.
- A run isn't given up within a grace period and an interval of when a server that has been lost twice first rejoins after a cut.
- If the line would be stuck, but a waiting student was moved to their server less than a grace period plus an interval ago, the run gets another 10 minutes plus a grace period and an interval. That's allowed only once until someone next goes in. A waiting student who has left counts for that, but one with no server doesn't, and a run in which everyone who stayed is in gets no more time.
- A student has left for good only once they've really gone, so one who would have quit later still makes the line stuck.
