# Notes

## Open questions about the spec
None.

## Rules that must always hold
1. My priority group and arrival number never change, whichever server I'm on.
2. I hold one place, however many tabs I open.
3. I'm admitted once.
4. If my server changes, nobody with a later place goes in ahead of me until my grace period has ended.
5. Nobody with a later place goes in ahead of me unless my own server says that I'm not connected.
6. Two admissions are never closer than the interval in force at the later one.
7. If I stay, and the network and at least one server keep working, I get in, however often another server drops out. This has limits, because rules 4 and 5 come first and an unsteady server's wait is fixed at four grace periods. In these cases I may get in only once the dropping out stops:
   - If the interval is three grace periods or more, as with `--interval 100s` and the default grace, one server can make the line miss every slot. Its loss can hold up the line for the first grace period of its wait, and its return can as soon as the wait ends, so only three are sure to be free.
   - With a grace of a second or two, the wait may be over before the students who were moved have reconnected. With `--grace 0s` there's no wait, and the line stands still for the 3 seconds that each loss takes to notice.
   - Several unsteady servers can take turns, since each has its own count.
   - A server that can be reached for under half a second at a time may stay in service without getting its orders.
8. If my server retires or is given up as lost, I'm moved to one that's in service, as soon as there is one.
9. A server that has been lost twice is given no student until it has stayed up for four grace periods, unless no other server is in service. One that rejoins as the only one stays in service after others join, and can be given students like any other.
10. The command never calls the line stuck when everyone who stayed is in.
11. Nobody goes in before their group opens, or during a pause.
12. I'm never shown an estimate that ends before my group opens, even if it's rounded.
13. With `--round`, every wait that I'm shown is a whole multiple of it.
14. Rounding never changes my place, my turn or when I go in.
15. In Waits, `moved` and `passed` agree with the notes that `--all` lists.
16. Every run ends, however bad the network.
17. If I stay, and the network and another server keep working, my own server's brief dropouts don't keep me out, so long as it can be reached for at least half a second at a time. Rule 7's limits apply here too.

## Other rules
- The groups go in this order: priority, senior, junior, sophomore, first-year. A later arrival in a higher group has an earlier place, so it may go in during someone's grace period.
- An arrival number is given when a student's first request reaches the registrar, so a lost message can cost them a few places.
- Admission belongs to the student and not to a tab. All of their tabs show the same turn.
- A student counts as connected until 20 seconds after their own server last heard from any of their tabs, so one who has just left may still be admitted. Their turn is there when they come back. After a move, only the new server's word counts.
- Each move starts a whole grace period again. The line needn't wait it out if the student reconnects, but it still protects them if they then leave again.
- A move protects a student who was already absent, so one who never comes back can hold up the line for a grace period each time they're moved.
- A grace period starts when the registrar moves the student, which is about 3 seconds after a crash. Until then, those that the server last reported as connected keep their turn, and those that it last reported as absent can still be passed.
- A student keeps their place when their grace period runs out. Others may pass them while they're absent, and they go ahead of every later place once they're back.
- The registrar doesn't fail. Its messages are lost, repeated and delayed like any others, but only servers crash.
- If no server is left, everyone keeps their place, and their grace period starts again when one appears.
- A server that's kept out isn't in service, so its silence isn't another loss. Its reports and lookups are answered, with the orders that it's owed and the snapshot of the line. A newcomer who tries it gets no place there, and tries again. If it retires, the timeline shows a merge of 0 students.
- Any report shows that a server is up, even one that was overtaken, but only a new one brings it in. A lookup does neither.
- The timeline says that a server must stay up only if it's kept out at the report that starts its count. It doesn't if that report asks to retire, or comes while no server is in service.
- There's one admission slot in each interval. A slot that nobody can use is lost, and isn't made up by a burst. Openings and pauses don't shift the slots, or hold up anything but admission.
- An opening, a pause or an interval change takes effect before anything else at its time, and comes first among the timeline's lines for that exact time. Ties go in the order given, so an interval that's replaced at its own time is never in force.
- Within a few seconds of an interval change, the line keeps the new pace. README.md gives the limit on delays.
- "admission resumes after" needs a gap at least 2 seconds longer than the longest interval in force during it.
- An estimate is for the slot that the student would get if everyone ahead went in turn, given all openings, and the pause and interval in force at the snapshot. It foresees no later pause or interval change.
- An estimate allows for higher groups that are still arriving, at their pace over the last 300 intervals (9 seconds at least). That stretch shrinks at once when the interval does, and grows only as time passes. Those who arrive may use slots before the student's group opens, if their own is open. It leaves out absent students only once they're near the front. It doesn't foresee server changes or grace periods, and runs long by the age of the snapshot that it came from, usually a second.
- An early estimate takes the pace of the first few arrivals as it is, and isn't made cautious.
- With `--round`, each new estimate's wait is rounded to the nearest multiple, and exactly half rounds up. If that would end before the student's group opens, counting from when it's shown, they're shown the next multiple up. A pause gets no such care, so a rounded wait may end during one. An estimate that would round to more than the longest time, about 36,000 years, isn't shown.
- The report's waits and estimates count from a student's first tab. Its estimate is the first that they were shown, or a dash if they went in before they were shown one.
- A group's median estimate is over those who went in and had been shown one, and its median wait over all who went in. Of two middle values, a median is the larger.
- The report counts every student and tab of the morning, even if `--until` stops it before they come. `--away` is a share of those who don't `--quit`.
- A run ends when every tab knows its turn or has been abandoned, and changes planned for later don't happen. It's given up if nobody goes in for 10 minutes plus a grace period and the interval then in force, after the last admission or planned event. Openings, interval changes and the ends of pauses are planned events. But it isn't given up within a grace period and an interval of when a server that has been lost twice first rejoins after a cut. A run that would be stuck may also get more time for a recent move, as README.md says. A waiting student who has left counts for that, but one with no server doesn't, and a run in which everyone who stayed is in gets none. A student has left for good only once they've really gone, so one who would have quit later still makes the line stuck.
- A change to a server that's already down is ignored. One to a server that hasn't started is refused.
