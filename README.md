# Spill Crew Callout

Fills boat crews for an oil spill. Each crew needs a pilot, some barrier handlers and someone who
speaks the local language. The program calls responders in parallel, reshuffles roles after every
answer and widens the search as departure approaches. It prints each crew's list when it's
dispatched, names the skills that are still missing, and stands down everyone who isn't needed.

## Try it

    stet build
    python3 demo/drill.py tmp/main

The drill takes ten seconds and phones nobody. Watch Ann, who starts as Alpha's pilot and ends up as
Bravo's Gaelic speaker.

## Run it

    export CALLOUT_URL=https://gateway.example CALLOUT_TOKEN=placeholder-token
    tmp/main demo/plan.json --state kyle     # starts a callout, and saves it in the folder kyle
    tmp/main --state kyle                    # resumes it after Ctrl-C or a crash
    tmp/main --state kyle --call-off         # stands down everyone who hasn't been dispatched

Put in your own gateway and plan. [demo/plan.json](demo/plan.json) shows every field. `skills` has
`pilot` or `barrier` or both, and `travel_minutes` lists the jetties that someone can get to. The
program keeps running until the last crewed boat leaves, to report withdrawals and answer late
volunteers. Stop it before you call off.

| Exit code | Meaning |
|-|-|
| 0 | Every crew was dispatched, and every member was told in time |
| 1 | A crew couldn't be filled or was called off, or a member withdrew or may be late |
| 2 | It couldn't start, and called nobody |
| 3 | The gateway, the disk or the output failed. It lists the volunteers whom the gateway didn't reach. Run it again to retry |

## How it decides

- **Calls.** For each empty seat it keeps 2 calls going, nearest people first. That becomes 4 in the
  last hour, 8 in the last half hour, and everyone in the last 15 minutes. Someone who's within
  3 minutes of being too far away is called regardless. It also calls people who would free a
  versatile volunteer for the empty seat.
- **Dispatch.** A complete crew goes at once, unless a crew that's still short might need one of its
  members. Then it's held until that's settled, or until a minute before waiting would break it.
  Being in time means the travel time plus a minute for the message.
- **Giving up.** A crew is given up when it couldn't be filled even if everyone left said yes.

NOTES.md has the finer rules and the open questions.

## The gateway

The program makes two kinds of HTTP request, with the token as a bearer token. ID is new for each
callout. [demo/gateway.py](demo/gateway.py) is a stand-in.

- `POST /callouts/ID/messages` with `{"kind": "call", "to": "+44…", "text": "…"}`. The other kinds
  are `assignment` and `stand_down`. Answer 2xx once the message is accepted, or 400 or 422 if it
  can never be sent. Anything else is retried with the same `idempotency-key` header, and the
  gateway must not send a repeat.
- `GET /callouts/ID/replies?after=N`, about once a second. Answer with all the replies that are
  numbered above N, counting from 1, as in
  `{"replies": [{"number": 1, "from": "+44…", "reply": "yes"}]}`. The list is empty for a new ID. A
  reply is `yes`, `no` or `unanswered`, and a `no` after a `yes` is a withdrawal.

## What's proved, and what isn't

**Checked at every dispatch, and proved to hold of every crew list that's recorded:** the crew is
complete, nobody has two seats in it or across crews, and each member had accepted, is qualified,
and could reach the jetty in time as of the dispatch. A seating that failed the check would stop the
program. A saved callout is checked again when it's loaded.

**Proved:**
- No change to a callout alters a dispatched crew, or anyone's assignment or stand-down.
- Once no crew is open, each round leaves everyone who ever accepted with an assignment or a
  stand-down, and so does calling off. Nobody has both.
- The message that's worked out for a person is of the same kind as their assignment or stand-down,
  is addressed to their number, and stays due until it's noted as sent.
- Messages are handed to the senders only after the step that saves the state has succeeded.

**Only tested:**
- The seating completes crews in order of departure and leaves no needless gap. It's compared with a
  search of every seating.
- Whom it calls, and when it holds, dispatches or gives up a crew.
- Gathering and sending the messages that are due, what they and the reports say, reading the plan
  and the replies, and the saving and resuming themselves. Simulations add kills, power cuts, disk
  failures and lost requests.
- Size: 100 crews are filled from 5,000 people in about 5 seconds. At 500 crews and 20,000 people, a
  round of decisions took up to 14 seconds, which comes out of the minute for the message.
