# Notes

## Open questions
None.

## Rules that always hold
1. Nobody fills two seats.
2. Nobody fills a role that they aren't qualified for.
3. A crew is dispatched only when it's complete, and every member can reach its jetty in time.
4. A crew that was dispatched is never reshuffled, even after a crash.
5. Everyone who accepted is sent an assignment or a stand-down, and never both.
6. No crew is left short while the people whose yes has been read could complete it without breaking
   up a crew that comes before it, or one that was dispatched. This needs the program to be running,
   and holds through any outage of the replies.
7. No assignment tells anyone to set off too late to reach their boat.

## Other rules
- The speaker is a seat of its own, so a crew with two barrier handlers has four people.
- The crew that departs earlier comes first, and on a tie the one that's listed first. A crew that
  can't be completed keeps nobody from one that can.
- A crew prefers the nearest people, and isn't held to leave another a backup for a seat that's
  filled.
- Nobody replaces a member who withdraws after the dispatch. The coordinator is told which seat is
  empty as soon as that's read.
- A person's latest yes or no counts, even if they weren't called. But an assignment or a stand-down
  is final, so a yes after a stand-down changes nothing.
- Volunteers without a seat stay in reserve until no open crew could use them.
- When the callout ends, everyone who was called and has no seat is stood down, even if they declined
  or never answered, in case they say yes later.
- The search stops counting on an answer after 2 minutes, though a later one still counts. Someone
  who hasn't answered may be called three times, at least 5 minutes apart. Both waits count from when
  the gateway took the call. Someone who said no isn't called again.
- A request for the replies is given up after 10 seconds. In a run that's resumed in a complete
  crew's last seconds, the first is given up sooner, so that the crew can still go.
- Up to 16 assignments are on their way at a time, first to those who have to set off soonest. A
  message that fails twice goes behind the others.
- If the gateway hasn't confirmed an assignment by the time that its member had to set off, the crew
  list says MAY BE LATE.
- A save that fails ends the run. Each volunteer who hasn't been told is listed as NOT SENT, with the
  message to pass on, or as NOT DECIDED if no order of theirs was saved.
- Once the callout is over, a failing gateway is tried until it has taken nothing for 5 minutes.
- An assignment goes out however late it is, with the same words on every try. Its time to set off is
  the departure less that member's own travel time.
- Messages give both times with the offset from UTC that the plan wrote the departure in, and drop
  the seconds. The running report uses the first crew's offset.
- A plan is refused if it has an unknown field, repeats a crew's name or a phone number, or spells a
  jetty or a language in two ways that differ only in case or surrounding spaces. A crew has 1 to 255
  barrier handlers, and a travel time is 0 to 65,535 minutes.
- A plan can't be changed once its callout has begun. Only one run at a time may use a state folder,
  and two callouts know nothing of each other's people.
