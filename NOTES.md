# Notes

## Open questions
- **Can the pilot also be the one who speaks the language?** The spec says that nobody fills two
  seats, so the speaker is taken to be a seat of its own. A crew with two barrier handlers has four
  people.
- **What if someone withdraws after their crew was dispatched?** The spec says that it's never
  reshuffled, so nobody replaces them. The coordinator is told at once which seat is empty.
- **Which crew goes short when there aren't enough people?** The one that departs later, or on a
  tie the one that's listed later. A crew that can't be completed keeps nobody from one that can.
- **How are people called?** The spec names no phone service, so the program talks to a small HTTP
  gateway, which README.md describes. A real service needs an adapter.

## Rules that always hold
1. Nobody fills two seats.
2. Nobody fills a role that they aren't qualified for.
3. A crew is dispatched only when it's complete, and every member can reach its jetty in time.
4. A crew that was dispatched is never reshuffled, even after a crash.
5. Everyone who accepted is sent an assignment or a stand-down, and never both.
6. No crew is left short while the people who accepted could complete it without breaking up a crew
   that comes before it.
