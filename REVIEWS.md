# Reviews

## 8 January 2027, at a8ba434

I ran the built program against a stand-in gateway, on the real clock, and found three bugs.

### Bugs, worst first

**1. A boat loses its named pilot to a crew that had another pilot standing by.** Each crew needs one
barrier handler and a Gaelic speaker.

| Crew | Jetty | Departs in | Names |
|-|-|-|-|
| Alpha | Kyle | 2 hours | Di |
| Bravo | Kyle | 13 minutes | nobody |
| Charlie | Uig | 1 hour | nobody |

| People | Can be | Minutes away |
|-|-|-|
| Ann | pilot | Kyle 5, Uig 10 |
| Di | pilot | Kyle 10 |
| Bo, Eve | barrier handler | Kyle 10 |
| Cy, Fay | Gaelic speaker | Kyle 10 |
| Gus | barrier handler | Uig 10 |
| Hal | Gaelic speaker | Uig 10 |

- Input: Ann, Bo, Cy and Di say yes to their calls, and Gus and Hal say no. Eve and Fay say yes after
  66 seconds, just after Bravo's last chance.
- Right: Bravo goes with Ann, who's nearer and has said yes, and then Alpha goes with Di. That's what
  happens if Charlie isn't in the plan. NOTES.md says that a crew that can't be completed keeps nobody
  from one that can, and that a crew prefers the nearest people. This isn't its open question about
  reserving a pilot, since Bravo could sail without Di.
- Seen: Bravo is dispatched with Di, and `Alpha CAN'T SAIL`. Eve and Fay are stood down, and Ann is
  left waiting for Charlie.
- It also happens when nobody on the roster could complete Charlie. Start without Charlie, Gus and
  Hal, stop after the four yeses, add Charlie by `--revise`, and resume at Bravo's last chance. One
  round gives Bravo to Di, gives up Alpha and Charlie, and stands Ann down.

**2. A run whose state folder has been replaced overwrites the new one, without warning.**

- Input: run a callout with `--state st` until its crew is dispatched. It goes on waiting for the boat
  to leave. Put it aside by `mv st old`, and start another incident with `--state st`, whose crew is
  dispatched too. Then a late yes comes for the first.
- Right: the second callout stays saved, and can be resumed. By NOTES.md, only one run at a time may
  use a state folder.
- Seen: st/callout.json becomes the first callout. Once both are stopped, resuming the second exits
  with 2, `st has a callout with another plan`. Its crew list is gone, and no withdrawal can be heard.
- A revision is lost in the same way. While Alpha is open and names Di, move `st` aside, put a copy in
  its place, and revise Alpha to name Ann. That exits with 0, though it says that no run is going.
  Everyone says yes. The run dispatches Alpha with Di, and saves the old plan, against rules 9 and 12.

**3. Calls go out after the report says that nobody can be called.** This one does little harm.

- Input: the gateway answers the first calls with 503. After 2 seconds the replies start to fail with
  500, and 3 seconds later it takes messages again.
- Right: README.md says, "While the replies can't be read, nobody is called."
- Seen: `WARNING: can't read replies, so nobody can be called`, and 4 seconds later, with the replies
  still failing, `Sent a call to` Bo, Cy and Di. The owner may prefer that, with other words.

### For the owner to decide

Each of these is as README.md or NOTES.md says, but could hurt. I saw them all.

- **A wrong number sends a crew home.** A revision names Eve, who's on the roster but isn't a pilot. It
  exits with 0 and `Changed crew Alpha.` Within a second Alpha is given up and its volunteers are stood
  down, so they'd all have to say yes again. The report says `Nobody left could get there in time as:
  pilot (Eve)`, though she's 10 minutes away with two hours to go. Should it be refused?
- **A named pilot isn't reserved.** If Di is the only pilot to say yes, Bravo takes her and Alpha can't
  sail. Until then the report says `Alpha is missing: pilot (Di)`, though the one to chase is another
  pilot for Bravo.
- **A crew is held for a pilot it can't give up.** Alpha is complete, departs first and names Di. If
  Bravo names her too, or lacks a language that she speaks, Alpha gets no assignments until its last
  chance, and the report doesn't say why. If both name her, Bravo is only given up then.
- **A yes undoes a withdrawal, however late it is.** Di withdrew after the dispatch, and said yes again
  5 seconds before the boat left, past her time to set off. WITHDREW went from the crew list, with no
  MAY BE LATE, and the run ended with `Crews ready: 1 of 1` and exit code 0.
- **Nobody tells the crew that its named pilot has withdrawn.** After the dispatch, only the
  coordinator hears. A revision that names another is refused, and `--call-off` sends the others
  nothing.
- **After a restart, a call that never went out counts.** Ann was stood down, and a revision named her.
  Her new call got only 503s, before and after a kill, yet her next yes seated her. In 3 of the 200
  random callouts, someone got a second stand-down after a restart, with no call between the two.
- **A withdrawal has to be spelled exactly.** `No`, or `no` from a number without its `+`, gets a
  warning, and that person is still dispatched.
- **An outage can hide a withdrawal.** A held crew went at its last chance, with a warning, after its
  pilot had said no.
- **Two callouts can assign the same people,** with no warning.

### What else I tried, and found right

- 200 random callouts, with named pilots, withdrawals, and a tenth of the requests failing. They had
  about 700 kills, 1,350 revisions and 120 dispatches. What the gateway got was checked for whole
  crews, qualifications, named pilots, an order for everyone who said yes, none after an assignment,
  and no seat on an old yes. Only the repeated stand-downs above turned up.
- A `pilot` that's null, empty, padded, a name, a number, a list, an escape sequence or given twice.
  Names in other scripts, a byte order mark, an empty roster, and departures in the years 1 and 3027,
  on a leap second, and with odd offsets.
- Naming another pilot and killing the run at once, and leaving out a crew along with its pilot.
- A state folder reached through a link, and a saved file that's cut short, or edited to name another
  pilot for a dispatched crew.
- Replies that hang through a crew's last chance, and an assignment that fails until it's late.
- 500 crews and 20,000 people, with 250 named pilots and one crew of 257. All were dispatched and told
  in 23 seconds.
