# Notes

## Open questions about the spec
- **Does a server change also protect a student who had already walked away?** The spec gives a grace period to a server's "waiting students", so it does. The price is that one student who never comes back can hold up the whole line for a grace period each time they're moved.
- **When does a grace period start?** A crash can't be told from a slow network, so it starts when the registrar moves the student. Until then, the students that the server last reported as connected keep their turn, and those that it last reported as absent can still be passed.
- **What happens to a student whose grace period runs out?** They keep their place, others may pass them while they're absent, and they go ahead of every later place once they're back.
- **Can the registrar fail?** No. Its messages are lost, repeated and delayed like any others, but only servers crash.

## Rules that must always hold
1. My priority group and arrival number never change, whichever server I'm on.
2. I hold one place, however many tabs I open.
3. I'm admitted once.
4. If my server changes, nobody with a later place goes in ahead of me until my grace period has ended.
5. Nobody with a later place goes in ahead of me unless my own server says that I'm not connected.
6. Students never go in faster than the registrar's rate.
7. If I stay, and the network and at least one server keep working, I get in.
