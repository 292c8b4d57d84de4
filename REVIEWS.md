# Reviews

## 8 January 2027, at a8ba434

I ran the built program against a stand-in gateway, on the real clock, and found three bugs.

### Bugs, worst first

**1. A boat loses its named pilot to a crew that had another pilot standing by.** Each crew needs one
barrier handler and a Gaelic speaker.

| Crew | Jetty | Departs in | Names |
|-|-|-|-|
| Alpha | Kyle | 2 hours | Di |
| Bravo | Kyle | 13 minutes | nobody |
| Charlie | Uig | 1 hour | nobody |

| People | Can be | Minutes away |
|-|-|-|
| Ann | pilot | Kyle 5, Uig 10 |
| Di | pilot | Kyle 10 |
| Bo, Eve | barrier handler | Kyle 10 |
| Cy, Fay | Gaelic speaker | Kyle 10 |
| Gus | barrier handler | Uig 10 |
| Hal | Gaelic speaker | Uig 10 |

- Input: Ann, Bo, Cy and Di say yes to their calls, and Gus and Hal say no. Eve and Fay say yes after
  66 seconds, just after Bravo's last chance.
- Right: Bravo goes with Ann, who's nearer and has said yes, and then Alpha goes with Di. That's what
  happens if Charlie isn't in the plan. NOTES.md says that a crew that can't be completed keeps nobody
  from one that can, and that a crew prefers the nearest people. This isn't its open question about
  reserving a pilot, since Bravo could sail without Di.
- Seen: Bravo is dispatched with Di, and `Alpha CAN'T SAIL`. Eve and Fay are stood down, and Ann is
  left waiting for Charlie.
- It also happens when nobody on the roster could complete Charlie. Start without Charlie, Gus and
  Hal, stop after the four yeses, add Charlie by `--revise`, and resume at Bravo's last chance. One
  round gives Bravo to Di, gives up Alpha and Charlie, and stands Ann down.

**2. A run whose state folder has been replaced overwrites the new one, without warning.**

- Input: run a callout with `--state st` until its crew is dispatched. It goes on waiting for the boat
  to leave. Put it aside by `mv st old`, and start another incident with `--state st`, whose crew is
  dispatched too. Then a late yes comes for the first.
- Right: the second callout stays saved, and can be resumed. By NOTES.md, only one run at a time may
  use a state folder.
- Seen: st/callout.json becomes the first callout. Once both are stopped, resuming the second exits
  with 2, `st has a callout with another plan`. Its crew list is gone, and no withdrawal can be heard.
- A revision is lost in the same way. While Alpha is open and names Di, move `st` aside, put a copy in
  its place, and revise Alpha to name Ann. That exits with 0, though it says that no run is going.
  Everyone says yes. The run dispatches Alpha with Di, and saves the old plan, against rules 9 and 12.

**3. Calls go out after the report says that nobody can be called.** This one does little harm.

- Input: the gateway answers the first calls with 503. After 2 seconds the replies start to fail with
  500, and 3 seconds later it takes messages again.
- Right: README.md says, "While the replies can't be read, nobody is called."
- Seen: `WARNING: can't read replies, so nobody can be called`, and 4 seconds later, with the replies
  still failing, `Sent a call to` Bo, Cy and Di. The owner may prefer that, with other words.

### For the owner to decide

Each of these is as README.md or NOTES.md says, but could hurt. I saw them all.

- **A wrong number sends a crew home.** A revision names Eve, who's on the roster but isn't a pilot. It
  exits with 0 and `Changed crew Alpha.` Within a second Alpha is given up and its volunteers are stood
  down, so they'd all have to say yes again. The report says `Nobody left could get there in time as:
  pilot (Eve)`, though she's 10 minutes away with two hours to go. Should it be refused?
- **A named pilot isn't reserved.** If Di is the only pilot to say yes, Bravo takes her and Alpha can't
  sail. Until then the report says `Alpha is missing: pilot (Di)`, though the one to chase is another
  pilot for Bravo.
- **A crew is held for a pilot it can't give up.** Alpha is complete, departs first and names Di. If
  Bravo names her too, or lacks a language that she speaks, Alpha gets no assignments until its last
  chance, and the report doesn't say why. If both name her, Bravo is only given up then.
- **A yes undoes a withdrawal, however late it is.** Di withdrew after the dispatch, and said yes again
  5 seconds before the boat left, past her time to set off. WITHDREW went from the crew list, with no
  MAY BE LATE, and the run ended with `Crews ready: 1 of 1` and exit code 0.
- **Nobody tells the crew that its named pilot has withdrawn.** After the dispatch, only the
  coordinator hears. A revision that names another is refused, and `--call-off` sends the others
  nothing.
- **After a restart, a call that never went out counts.** Ann was stood down, and a revision named her.
  Her new call got only 503s, before and after a kill, yet her next yes seated her. In 3 of the 200
  random callouts, someone got a second stand-down after a restart, with no call between the two.
- **A withdrawal has to be spelled exactly.** `No`, or `no` from a number without its `+`, gets a
  warning, and that person is still dispatched.
- **An outage can hide a withdrawal.** A held crew went at its last chance, with a warning, after its
  pilot had said no.
- **Two callouts can assign the same people,** with no warning.

### What else I tried, and found right

- 200 random callouts, with named pilots, withdrawals, and a tenth of the requests failing. They had
  about 700 kills, 1,350 revisions and 120 dispatches. What the gateway got was checked for whole
  crews, qualifications, named pilots, an order for everyone who said yes, none after an assignment,
  and no seat on an old yes. Only the repeated stand-downs above turned up.
- A `pilot` that's null, empty, padded, a name, a number, a list, an escape sequence or given twice.
  Names in other scripts, a byte order mark, an empty roster, and departures in the years 1 and 3027,
  on a leap second, and with odd offsets.
- Naming another pilot and killing the run at once, and leaving out a crew along with its pilot.
- A state folder reached through a link, and a saved file that's cut short, or edited to name another
  pilot for a dispatched crew.
- Replies that hang through a crew's last chance, and an assignment that fails until it's late.
- 500 crews and 20,000 people, with 250 named pilots and one crew of 257. All were dispatched and told
  in 23 seconds.

## 8 January 2027, second review, at 41ac238

The code is as it was, so the three bugs above are still open. I looked elsewhere: at when a held crew
is let go, at the order and pace of the messages, and at odd answers from the gateway. I ran the built
program against a stand-in gateway, on the real clock, and found four more bugs. Each crew here needs
one barrier handler and a Gaelic speaker, unless it says otherwise.

### Bugs, worst first

**4. One crew's last chance sends off another that had two hours, and a third can't sail.**

| Crew | Jetty | Departs in |
|-|-|-|
| Alpha | Kyle | 12½ minutes |
| Bravo | Uig | 1 hour |
| Charlie | Mallaig | 2 hours |

| Jetty, 10 minutes away | Pilots | Barrier handlers | Gaelic speakers |
|-|-|-|-|
| Kyle | Ann | Bo | Cy |
| Uig | Ann, Eve | Fay | Gus |
| Mallaig | Hal | Ida | Gus, Jo |

- Input: all nine are called. Eve and Jo say yes after 50 seconds, and the others at once. Alpha and
  Charlie are complete and held, and Alpha's last chance comes after 30 seconds.
- Right: Alpha goes, and Charlie stays held, since Bravo needs Gus. README.md says that a crew is held
  "until that's settled, or until a minute before waiting would break it". Then Bravo goes with Gus, and
  Charlie with Jo. That's what happens if Ann can't get to Uig, or if Alpha and its three aren't in
  the plan.
- Seen: Charlie is dispatched with Gus in the same round as Alpha, and `Bravo CAN'T SAIL`. Fay is stood
  down, and so are Eve and Jo, 20 seconds later. Unlike bug 1, nobody was seated wrongly, and no pilot
  is named. Charlie went too soon.

**5. The only pilot is never called, while thousands are called for a seat that's filled.**

- Input: Alpha leaves in 14 minutes, and names Di, who's 11 minutes away. The roster lists Cy, who speaks
  Gaelic, then 4,998 barrier handlers, all 5 minutes away, and then Di. The gateway takes half a second
  for each message. Cy, Di and the first handler say yes as soon as they're called, and nobody else
  answers.
- Right: Di is called at once, and Alpha sails. README.md says that calls are kept going for each empty
  seat, and that someone "within 3 minutes of being too far away is called regardless". If Di is first
  on the roster, Alpha is dispatched in a second, after 37 calls.
- Seen: after a second, the report is `Alpha is missing: pilot (Di)`. For two minutes it goes on calling
  barrier handlers, with 3,840 calls in all and none to Di. Then it says `Alpha CAN'T SAIL` and `Nobody
  left could get there in time as: pilot (Di)`, with no word that she wasn't called.
- It also happens with 400 handlers, if the gateway takes 5 seconds for each message.

**6. In a large callout that's short of volunteers, assignments trickle out, and members are told late.**

- Input: 500 crews leave in 14 minutes, 400 from Kyle and 100 from Uig. Each of 20,000 people can fill
  any role. The first 300 can only get to Uig, in 12 minutes, and the rest only to Kyle, in 5. The first
  900 have said yes by the first round. The gateway takes half a second for each message.
- Right: Uig's crews are dispatched at once, and their 300 assignments take about 10 seconds. README.md
  says that such a gateway "takes about 1,900 assignments in a minute". If only Uig's 300 say yes, all
  are told within 15 seconds of the start.
- Seen: they're dispatched in the first round, but the assignments take 110 seconds, from the 17th to the
  127th. 44 members are marked MAY BE LATE, though no request failed.
- Calls are as slow. With all 500 crews at Kyle, 10 minutes from everyone, and 750 volunteers, fewer than
  200 calls went out in the first two minutes, where the gateway could have taken 3,800. Those rounds
  took 25 to 30 seconds, with a second such callout on the machine. README.md gives up to 14.

**7. A call that gets a 408 or a 499 counts as having gone out.** This one does little harm.

- Input: Di says yes, isn't needed, and is stood down. A revision adds Bravo, which only she can pilot.
  The gateway answers every try of her new call with 408. She sends a yes all the same.
- Right: that yes doesn't count. README.md says, "A 4xx or a 503 is taken to mean that the message
  wasn't sent", and it doesn't count with 409, 425, 429 or 503.
- Seen: Bravo is dispatched with her, so she gets a stand-down and then an assignment, with no call
  between them. 499 does the same. The owner may prefer that, with other words in README.md.

### For the owner to decide

None of these plainly breaks a written rule, but each could hurt. I saw them all.

- **The search widens by the departure, even if the crew will be lost much sooner.** Alpha left in 95
  minutes, and Di, its pilot, had said yes from 91 minutes away. Eight speakers lived nearby, and were
  called two at a time. The first four didn't answer, and after 3 minutes Alpha was given up. The other
  four would have said yes, and were never called.
- **A member who didn't pick up counts as told.** The gateway took the pilot's assignment, and then
  reported `unanswered`. One line said so, but the crew list had no mark, and the run ended with `Crews
  ready: 1 of 1` and exit code 0.
- **A yes that doesn't count is printed like one that does.** The report said `Di (+447700900004)
  accepted.`, and her seat stayed empty with no reason given. She had been stood down.
- **A refused stand-down keeps someone out.** The gateway answered Di's with 400, and the coordinator was
  asked to pass it on. A revision then named her as Bravo's pilot. That run didn't call her, her yes
  didn't count, and nothing said why.
- **Three calls can be used up in ten minutes, with six hours to go.** The named pilot missed them all,
  and wasn't called again, even after a revision. The report doesn't say that the calls have stopped.
- **Resuming from an older copy of the state folder contradicts what people were told,** with no warning.
  Ann, who had an assignment, was stood down, and Di, who had a stand-down, got her seat.
- **A gateway that starts its numbering again hides replies,** with no warning. That breaks its side of
  the interface, but a restarted adapter might do it. Ann's no was skipped, and she was dispatched.
- **A run that's suspended during a request acts on the old replies when it wakes.** After 44 seconds it
  dispatched Ann, who had withdrawn meanwhile, and reported her withdrawal a second later.

### What else I tried, and found right

- Assignments answered with 204, five kinds of redirect, and 400, 401, 404, 408, 409, 413, 429 and 500.
  Only 204 counted as sent, and all the others but 400 were retried. A `retry-after` is ignored.
- Replies with a missing or null `from` or `reply`, control characters or half a surrogate pair blocked
  nothing. A `number` that's a string or has a point, a repeated key and a 20 MB page were reported as
  outages. A page that dripped in was given up after 10 seconds.
- A gateway address with a path, a closing slash or a query. A hangup under `nohup`. Ctrl-C with
  assignments on their way, and a resume. An assignment while every call hangs.
- A plan from a pipe, the saved callout given as a plan, a file given as the state folder, one state
  folder inside another, and two spellings of one folder's path.
- Departures with nanoseconds, `+05:45` and `-00:00`, resumed and revised with the travel times in
  another order. Names with joiners, a no-break space or a soft hyphen. One with a right-to-left mark is
  refused.
- 100 crews and 5,000 people, with volunteers for only half. Rounds were at most 1.5 seconds apart, and
  all 50 held crews were dispatched and told in time.
