# Notes

## Open questions
- Should a held crew go early if it could only wait longer by taking another's named pilot? For now it
  waits, by rule 13. So if its own pilot runs out of time, and nobody else says yes, it takes them.

## Rules that always hold
1. Nobody fills two seats.
2. Nobody fills a role that they aren't qualified for.
3. A crew is dispatched only when it's complete, and every member can reach its jetty in time.
4. A crew that was dispatched is never reshuffled, even after a crash.
5. Every yes that counts is followed by an assignment or a stand-down. No order follows an
   assignment, and none follows a stand-down unless that person is called again.
6. No crew is left short while the people whose yes has been read could complete it without breaking
   up a crew that comes before it, or one that was dispatched. This needs the program to be running,
   and holds through any outage of the replies.
7. No assignment tells anyone to set off too late to reach their boat.
8. Nobody is seated on a yes from before their last stand-down.
9. A revision takes effect whole or not at all, even in a crash, and is never lost once it has exited
   with 0.
10. No revision alters a dispatched crew or an assignment, and the other rules hold of the latest
    plan.
11. A resume that's given a plan runs with that of the latest saved revision, or the first plan if
    there's been none, and with no other. A refused revision doesn't change which that is.
12. A crew that names its pilot is never dispatched with anyone else as its pilot, even after a crash.
    For the other rules, nobody else could fill that seat.
13. No crew that could still wait goes with someone who could help to fill another's empty seat,
    whichever other crews go meanwhile.
14. No crew goes with another open crew's named pilot, in any seat, if the complete crews could do
    without them. If it must take one of several, the crew that comes first keeps its own.
15. A run never saves over a callout that isn't its own. If its state folder has been moved, removed or
    replaced, it writes nothing in the one that now has that name, and takes no revision from it.

## Other rules
- The speaker is a seat of its own, so a crew with two barrier handlers has four people.
- The crew that departs earlier comes first, and on a tie the one that's listed first. A crew that
  can't be completed keeps nobody from one that can.
- Named pilots aside, a crew prefers the nearest people. It isn't held to leave another a backup for a
  seat that's filled.
- A crew can still wait if the volunteers who are left could complete it a minute later, even with
  other members, along with the other held crews. If two need the same replacement, the one that
  comes first waits. That's judged as a crew goes, though the one that waits may then have to go too.
- A named pilot who's too far away to get there in time isn't refused. Then, or if they've been
  dispatched with another crew, the crew that names them can't sail.
- A crew that needs another open crew's named pilot is held until someone frees them or until its last
  chance, even if it names them too. Meanwhile their own lists them as missing, though they've said
  yes. A named pilot who can no longer get to their own boat isn't kept for it.
- A volunteer who could only have piloted crews that name someone else is stood down at once.
- Nobody replaces a member who withdraws after the dispatch. The coordinator is told which seat is
  empty as soon as that's read.
- A person's latest yes or no counts, even if they weren't called. But a yes after a stand-down
  doesn't count, until a revision has had them called again.
- Volunteers without a seat stay in reserve until no open crew could use them.
- When the callout ends, everyone who was called and has no seat is stood down, even if they declined
  or never answered, in case they say yes later.
- The search stops counting on an answer after 2 minutes, though a later one still counts. Someone
  who hasn't answered may be called three times, at least 5 minutes apart. Both waits count from when
  the gateway took the call. Someone who said no isn't called again.
- A request for the replies is given up after 10 seconds. In a run that's resumed in a complete
  crew's last seconds, the first is given up sooner, so that the crew can still go.
- Up to 16 assignments are on their way at a time, first to those who have to set off soonest. A
  message that fails twice goes behind the others, but a call only goes behind those for its own seat.
- The next call is for the empty seat that has waited longest for a turn in this run. It goes to
  someone who hasn't been called before, if there is one, then to someone who could take the seat
  themselves, and then to the nearest. A try that fails still uses up the turn.
- If the gateway hasn't confirmed an assignment by the time that its member had to set off, the crew
  list says MAY BE LATE.
- A save that fails ends the run. Each volunteer who hasn't been told is listed as NOT SENT, with the
  message to pass on, or as NOT DECIDED if no order of theirs was saved.
- A `--revise` whose folder is moved before the revision is saved exits with 3.
- A run writes callout.json again if just that file has been removed.
- Once the callout is over, a failing gateway is tried until it has taken nothing for 5 minutes.
- An assignment goes out however late it is, with the same words on every try. Its time to set off is
  the departure less that member's own travel time.
- Messages give both times with the offset from UTC that the plan wrote the departure in, and drop
  the seconds. The running report uses the first crew's offset.
- A plan is refused if it has an unknown field, repeats a crew's name or a phone number, or spells a
  jetty or a language in two ways that differ only in case or surrounding spaces. A crew has 1 to 255
  barrier handlers, and a travel time is 0 to 65,535 minutes.
- Once a callout has begun, its plan only changes by `--revise`. Only one run at a time may use a
  state folder, and two callouts know nothing of each other's people.
- A revision matches crews by name, whatever the case or the surrounding spaces, and people by phone.
  Crews that it leaves out are reported after those that it lists. Of two people who are equally
  near, the one who joined the callout first is preferred.
- A revision can't name or drop a dispatched crew's pilot, even to name the one that it has.
- A crew that can't sail is still reported and counted after a revision leaves it out, so that callout
  exits with 1.
- Whether a crew's departure has passed, so that it can't be reopened, goes by the new plan.
- Someone who's left out is no longer called or seated. If they were called or accepted, and have no
  order, they're stood down in the next round.
- Anyone on the new roster who was stood down before a revision may be called again, like someone
  never called, unless their latest answer is no. That call waits until the gateway has taken their
  stand-down.
- While their new call is known not to have reached the gateway, their yes doesn't count, and they get
  no further order. If that can't be known, as after a timeout or a restart, they count as called.
- Someone who was stood down, and whose latest answer is no, counts toward whether a crew could still
  be filled after a revision, since they may yet say yes and be called.
- A revision beside a `--call-off` that's still sending comes after it. That run leaves the new and
  reopened crews open, and the revision says to resume.
- A revision waits a minute for a run to take it, and then exits with 3. If it exits or is killed
  before a run has taken it, it's dropped.
