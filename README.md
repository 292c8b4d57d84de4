# Spill Crew Callout

Fills boat crews for an oil spill. Each crew needs a pilot, some barrier handlers and someone who
speaks the local language. The program calls responders in parallel, reshuffles roles after every
answer and widens the search as departure approaches. It prints each crew's list when it's
dispatched, names the skills that are still missing, and stands down everyone who isn't needed.

## Try it

    stet build
    python3 demo/drill.py tmp/main

The drill takes ten seconds and phones nobody. Watch Ann, who starts as Alpha's pilot and ends up as
Bravo's Gaelic speaker.

## Run it

    export CALLOUT_URL=https://gateway.example CALLOUT_TOKEN=placeholder-token
    tmp/main demo/plan.json --state kyle     # starts a callout, and saves it in the folder kyle
    tmp/main --state kyle                    # resumes it after Ctrl-C or a crash
    tmp/main --state kyle --call-off         # stands down everyone who hasn't been dispatched
    tmp/main new.json --state kyle --revise  # changes the plan, even while it runs

Put in your own gateway and plan. [demo/plan.json](demo/plan.json) shows every field. `skills` has
`pilot` or `barrier` or both, and `travel_minutes` lists the jetties that someone can get to. The
program keeps running until the last crewed boat leaves, to report withdrawals and answer late
volunteers. Stop it before you call off.

| Exit code | Meaning |
|-|-|
| 0 | Every crew was dispatched, and every member was told in time |
| 1 | A crew couldn't be filled or was called off, or a member withdrew or may be late |
| 2 | It couldn't start, and called nobody |
| 3 | The gateway, the disk or the output failed. It lists the volunteers who haven't been told. Run it again to retry |

If its state folder is moved, removed or replaced, a run stops in its next round. It says why, lists the
volunteers who haven't been told, and exits with 3. Resume a moved folder under its new name. The run
never writes in the folder that has taken the old name, or takes a revision from it. It also stops, at
its next save, if something else has changed callout.json.

It can't notice a swap that comes during a save. That save goes to the moved folder, and its messages
can go out until the next round, so a copy from just before may lack orders that people have had. And a
file that's put over callout.json itself during a save is lost. So stop a run before you copy or
restore its folder.

## Name a pilot

A crew may have a `pilot`, which is a phone number as the roster writes it:

    {"name": "Alpha", "jetty": "Kyle", "departs": "2027-03-01T14:30:00+01:00",
     "barrier_handlers": 1, "language": "Gaelic", "pilot": "+447700900004"}

That crew only sails with that person as its pilot, and nobody else is called for the seat. The report
says whom to chase, as in `Alpha is missing: pilot (Di), barrier handler`. A plan or a revision is
refused, with exit code 2, if the number isn't on its roster, or that person lacks the `pilot` skill or
a travel time to the crew's jetty. A callout that was already saved with a pilot who lacks those still
resumes, but that crew can't sail until a revision puts it right. Two crews may name one person.

A crew only goes with another open crew's named pilot if the volunteers can't complete it and the other
complete crews without them. Then their own can't sail. If it must take one of several, the crew that
departs first, or on a tie is listed first, keeps its own. **This can cost a short crew that names
nobody its pilot,** since a complete crew takes that pilot before a named one.

## Change the plan

Give `--revise` the whole new plan. It needs no gateway and sends nothing itself. It prints what
changed, and a running callout decides by the new plan from its next round. If no run will act on it,
it tells you to resume.

- **Crews** are matched by name. A new one is open, and an open one can be changed, or left out to
  call it off. One that can't sail or was called off is reopened if you list it, unless its departure
  has passed. Naming its pilot, naming another or dropping the name is a change like any other.
- **People** are matched by phone, and keep their answers and calls. Those you leave out are stood
  down, if they were called or accepted. Those who were stood down before may be called again, unless
  their latest answer is no, and only a yes after the new call counts.
- **It's refused** if the incident differs, or if a dispatched crew is left out or changed, or one of
  its members is left out, loses the qualification for their seat, or has another travel time to its
  jetty.

It exits with 0 once the revision is saved, and with 2 if it's refused. With 3 it may not have been
saved, and it's safe to repeat. A run takes a revision between rounds, so that can take ten seconds
if the gateway hangs. A run of an older version may not take it, so stop that and resume with this one.

If you give a plan when you resume, it has to be that of the latest saved revision, or the first plan
if there's been none. The order of the crews and the roster counts, and the JSON's layout doesn't.
With any other plan, it exits with 2, and sends and changes nothing.

## How it decides

- **Calls.** For each empty seat it keeps 2 calls going, nearest people first. That becomes 4 in the
  last hour, 8 in the last half hour, and everyone in the last 15 minutes. Someone who's within
  3 minutes of being too far away is called regardless. It also calls people who would free a
  versatile volunteer for the empty seat. When calls have to wait for the gateway, the empty seats
  take turns, and a call that no longer helps one goes last. Calls never hold up an assignment.
- **Dispatch.** A complete crew goes at once, unless one of its members could help to fill another
  crew's empty seat. Then it's held until that's settled, or until a minute before waiting would
  break it, whichever other crews go meanwhile. Being in time means the travel time plus a minute for
  the message.
- **Assignments.** Each member is told their crew and role, where and when the boat leaves, and when
  to set off by. If they can't get there in time, they're asked to stay put and answer no.
- **Outages.** While the replies can't be read, nobody is called, and every complete crew is held,
  since a withdrawal may yet be heard. At its last chance it goes on the replies already read, with a
  warning that a member may have withdrawn.
- **Giving up.** A crew is given up when it couldn't be filled even if everyone left said yes.

NOTES.md has the finer rules.

## The gateway

The gateway's interface is the program's own, so a real phone service needs an adapter. The program
makes two kinds of HTTP request, with the token as a bearer token. ID is new for each callout.
[demo/gateway.py](demo/gateway.py) is a stand-in.

- `POST /callouts/ID/messages` with `{"kind": "call", "to": "+44…", "text": "…"}`. The other kinds
  are `assignment` and `stand_down`. Answer 2xx once the message is accepted, or 400 or 422 if it
  can never be sent. Anything else is retried with the same `idempotency-key` header, and the
  gateway must not send a repeat. A 4xx or a 503 is taken to mean that the message wasn't sent.
- `GET /callouts/ID/replies?after=N`, about once a second. Answer with all the replies that are
  numbered above N, counting from 1, as in
  `{"replies": [{"number": 1, "from": "+44…", "reply": "yes"}]}`. The list is empty for a new ID. A
  reply is `yes`, `no` or `unanswered`, and a `no` after a `yes` is a withdrawal.

## What's proved, and what isn't

The program works in *rounds*, about a second apart: it reads the replies, decides, saves, and queues
messages for its senders. An *order* is an assignment or a stand-down. A *volunteer* has said yes, and
has neither withdrawn nor got an order. A crew is *open* until it's dispatched, given up or called off.

**Checked at every dispatch, and proved to hold of every crew list that's recorded:** the crew is
complete, nobody has two seats in it or across crews, and each member had accepted, is qualified,
and could reach the jetty in time as of the dispatch. If it names its pilot, that's who its pilot is.
A seating that failed the check would stop the program. A saved callout is checked again when it's
loaded. A dispatch is dated from the start of its round's decisions, and that this is the true time is
only tested.

**Proved about the crews:**
- No change to a callout alters a dispatched crew or anyone's assignment. A stand-down is only lifted
  by a new call, to someone whom a revision has made callable, whose stand-down was confirmed and
  whose latest answer isn't no. Their earlier yes is then forgotten, so they can't be seated on it.
  That a yes doesn't count while that call is still waiting to go out is only tested.
- No crew is left short while the volunteers could complete it without breaking up one that was
  dispatched, departs earlier, or departs with it and is listed first. Each round, even in an
  outage, dispatches every such crew, or holds it only if all the held crews could still go a minute
  later. No other crew goes in their place. That the next round comes within that minute is only
  tested, and so is that a resumed run's first round comes in time.
  [src/crewing.stet](src/crewing.stet) has the exact terms.
- A crew that's found to have a member who could help to fill another's empty seat is only dispatched
  if one of its members couldn't go a minute later. Finding those crews is only tested, and so is that
  such a crew waits if that member can be replaced.
- In an outage, a crew is only dispatched if one of its members couldn't go a minute later.
- Unless you call off or leave it out, a crew is only given up if it couldn't be filled by everyone
  who has no order or was stood down before the latest revision. No round's decisions stand down
  anyone who could still take a seat in an open crew.
- Each round asks for the replies, and starts no new call unless they came. A call that's already
  queued can still go out.
- Every yes from someone on the roster is recorded, and nobody else is taken to have accepted. Someone
  whose latest answer is no isn't counted on. That someone whose latest answer is yes stays counted on
  is only tested, as are parsing the replies, skipping none, and finding a person by their phone.

**Proved about a named pilot:**
- An assignment to pilot that crew is only ever addressed to the named number. In the rules above,
  nobody else counts as able to fill that seat. That nobody else is called for it, and the name in the
  report, are only tested.
- No callout is begun, and `--revise` passes on no plan, unless each named pilot is on its roster, with
  the `pilot` skill and a travel time to the jetty. The refusal's words and exit code are only tested.
- A crew is only dispatched with another open crew's named pilot, who could still pilot their own, if
  every way to fill the complete crews without them takes an earlier crew's named pilot, who would have
  been spared. That assumes that no two people in the callout have one number.

**Proved about a revision that isn't refused:**
- It keeps every dispatched crew with its details and members, and dispatches no other. Everyone keeps
  their answer, calls and order, and an assignment keeps its seat, phone and travel time.
- Someone it marks as left out fits no seat, and has an order after the next round if they were called
  or accepted. Of the rest, it makes just those who were stood down callable again. That it marks
  exactly those who aren't on the new roster is only tested.
- Each round looks for a revision before it decides. A run only answers that one is saved after it
  has written the revised callout, and so does `--revise` when there's no run.

**Proved about resuming:** a saved callout that has been read is accepted, as it is, exactly when you
give its latest plan or none. Its latest plan is that of the last revision that wasn't refused, or else
the one it began with. No call, answer or order changes it. That a plan is unchanged by being handed to
a running callout, or by being saved and loaded, is only tested. So are a refused resume's message and
exit code, and that it sends and saves nothing.

**Proved about the state folder:** files are only changed through a folder that's already open, and
never by its name. A callout is only saved after a check that the name still leads to that folder, and
that callout.json is missing or as it was last seen. That the first check is right, that a run keeps to
the one folder and takes revisions only from it, and how it stops, are only tested.

**Proved about telling people:**
- Once no crew is open, each round leaves everyone who has accepted with an assignment or a
  stand-down, and so does calling off. Nobody has both at once.
- The message that's worked out for a person is of the same kind as their assignment or stand-down,
  is addressed to their number, and stays due until it's noted as sent. An assignment has their own
  crew's name, jetty and departure, and tells them to set off by the departure less their own travel
  time. Its words are the same whenever it's sent. How the times and the role are put into words is
  only tested.
- Messages are handed to the senders only after the step that saves the state has succeeded. That
  step writes the whole state if any of it has changed, and a saved callout that can't be read isn't
  taken for a missing one.
- Each round, every message that's due is queued, unless a sender has reported it refused, or that
  person's last message is still on its way. An assignment that hasn't failed is never queued behind
  one whose member can set off later. That the senders empty the queue in order, post what's in it and
  report back truly is only tested.
- Messages to different people, or of different kinds, never share an `idempotency-key`. That a second
  call or stand-down to the same person gets a new one, so that the gateway doesn't drop it as a
  repeat, is only tested.
- Someone only counts as told when a sender reports that the gateway accepted their order, or when
  the program takes back a call that would have lifted their stand-down. That it only takes back a
  call that never went out, and restores that stand-down, is only tested.
- A run only treats the callout as finished if no crew is open, everyone who accepted has been told,
  and the last replies were read. That it then exits with 0 or 1 is only tested, as is a call-off that
  exits with 1 because a revision has opened crews since.
- A member who hasn't withdrawn is judged MAY BE LATE exactly when the time that they had to set off
  passed without the gateway's confirmation. A crew counts as ready exactly when it was dispatched,
  and no member has withdrawn or may be late. Printing that is only tested.

**Only tested:**
- Which skills are named as missing. The seating is compared with a search of every seating, to see
  that it leaves no needless gap in a crew that's short.
- Whom it calls, when and in what order, and that it doesn't wait longer than it should to dispatch a
  crew, give one up or stand someone down.
- What the calls, stand-downs, reports and warnings say, reading the plan, and that a saved callout
  survives a crash and resumes as it was. Simulations add kills, power cuts, disk failures and lost
  requests.
- How a revision matches crews and people, which crews it opens or calls off, that it refuses no more
  than it should, and what it prints. Whole callouts are played with generated revisions.
- That a revision reaches a running callout, and is whole and kept through kills, power cuts, disk
  failures and other revisions at the same time.
- That a run which can't save names everyone who's still waiting.
- Size: 100 crews are filled from 5,000 people in about 5 seconds, and a round of decisions takes
  about half a second even if they're crews of 50 with too few volunteers. At 500 crews and 20,000
  people a round has taken up to 28 seconds, or with crews of over 30, 31 seconds and 3 GB. That comes
  out of the minute for the message, and so does the queue: at half a second for each, the gateway
  takes about 1,900 assignments in a minute, and far fewer while the rounds are that slow
  ([REVIEWS.md](REVIEWS.md), bug 6). A revision at that size is usually saved in about a
  second. One that calls off a crew has added 5 seconds to the slowest kind of round.
