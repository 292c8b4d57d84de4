# Notes

## Open questions
- **Should a crew wait to leave another a backup?** Today a complete crew is only held for another's
  empty seats, and prefers the nearest people. So it may leave with the only stand-in for a seat
  that's filled, though a spare pilot could have freed them, and a later withdrawal then costs the
  other crew. The alternative is to hold more crews, or to seat the least versatile people first.
- **Can the pilot also be the one who speaks the language?** The spec says that nobody fills two
  seats, so the speaker is taken to be a seat of its own. A crew with two barrier handlers has four
  people.
- **What if someone withdraws after their crew was dispatched?** The spec says that it's never
  reshuffled, so nobody replaces them. The coordinator is told at once which seat is empty.
- **Which crew goes short when there aren't enough people?** The one that departs later, or on a
  tie the one that's listed later. A crew that can't be completed keeps nobody from one that can.
- **How are people called?** The spec names no phone service, so the program talks to a small HTTP
  gateway, which README.md describes. A real service needs an adapter.

## Rules that always hold
1. Nobody fills two seats.
2. Nobody fills a role that they aren't qualified for.
3. A crew is dispatched only when it's complete, and every member can reach its jetty in time.
4. A crew that was dispatched is never reshuffled, even after a crash.
5. Everyone who accepted is sent an assignment or a stand-down, and never both.
6. No crew is left short while the people whose yes has been read could complete it without breaking
   up a crew that comes before it, or one that was dispatched. This needs the program to be running.
7. No assignment tells anyone to set off too late to reach their boat.

## Other rules
- A person's latest yes or no counts, even if they weren't called. But an assignment or a stand-down
  is final, so a yes after a stand-down changes nothing.
- Volunteers without a seat stay in reserve until no open crew could use them.
- When the callout ends, everyone who was called and has no seat is stood down, even if they declined
  or never answered, in case they say yes later.
- The search stops counting on an answer after 2 minutes, though a later one still counts. Someone
  who hasn't answered may be called three times, at least 5 minutes apart. Both waits count from when
  the gateway took the call. Someone who said no isn't called again.
- A request for the replies is given up after 10 seconds. In a run that's resumed in a complete
  crew's last seconds, the first is given up sooner, so that the crew can still go.
- Up to 16 assignments are on their way at a time, first to those who have to set off soonest. A
  message that fails twice goes behind the others.
- If the gateway hasn't confirmed an assignment by the time that its member had to set off, the crew
  list says MAY BE LATE.
- A save that fails ends the run. Each volunteer who hasn't been told is listed as NOT SENT, with the
  message to pass on, or as NOT DECIDED if no order of theirs was saved.
- Once the callout is over, a failing gateway is tried until it has taken nothing for 5 minutes.
- An assignment goes out however late it is, with the same words on every try. Its time to set off is
  the departure less that member's own travel time.
- Messages give both times with the offset from UTC that the plan wrote the departure in, and drop
  the seconds. The running report uses the first crew's offset.
- A plan is refused if it has an unknown field, repeats a crew's name or a phone number, or spells a
  jetty or a language in two ways that differ only in case or surrounding spaces. A crew has 1 to 255
  barrier handlers, and a travel time is 0 to 65,535 minutes.
- A plan can't be changed once its callout has begun. Only one run at a time may use a state folder,
  and two callouts know nothing of each other's people.
