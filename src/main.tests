// These tests run the real main against a fake gateway, on a simulated disk, network and clock.
import json
import random
import sim
import tasks
import server/scenarios {
  Behavior, CommandResult, FakeResponse, HostProcess, PeerRequest, Peers, peer_address, run_command,
  set_peer, power_loss, read_file, set_peer_behavior, start_command, wait, write_file,
}
import ./examples { crew, crew_at, plan_of, start }
import ./plan { Crew, Departure, Plan, Responder }

with scenarios

// ## The fake gateway

// What the person with that phone says, and how long after each call.
data Line { phone: Text, after: Duration, reply: Text }
data Said { at: Moment, phone: Text, reply: Text }
data Sent { at: Moment, kind: Text, to: Text, text: Text }

// What a request for the replies gets while they're down.
type Outage = error | hang | nonsense

shared type Phones {
  ids: Set<Text> = Set(),
  script: List<Line> = [],
  bad_numbers: List<Text> = [],
  are_messages_down: Bool = false,
  are_replies_down: Bool = false,
  outage: Outage = :error,
  are_confirmations_lost: Bool = false,
  message_delay: Duration = 0s,
  reply_delay: Duration = 0s,
  // How many more orders to each number will fail.
  failures_left: Map<Text, Int> = Map(),
  expects_recalls: Bool = false,
  sent: Map<Text, Sent> = Map(),
  upcoming: List<Said> = [],
  replies: List<Said> = [],
}

Phones is Peers {
  fn respond(edit self, request: PeerRequest) -> FakeResponse {
    expect request.header("authorization") == "Bearer placeholder-token"
    @ids.add(request.route[2])
    match request.route {
      ["POST", "callouts", _, "messages"] => {
        response = @take_message(request)
        if @are_confirmations_lost { FakeResponse { status: 504 } } else { response }
      }
      ["GET", "callouts", _, "replies"] => @list_replies(request)
      else => FakeResponse { status: 404 }
    }
  }
}

fn Phones.take_message(edit self, request: PeerRequest) -> FakeResponse {
  if @are_messages_down { return FakeResponse { status: 503 } }
  key = request.header("idempotency-key") else panic("every message has a key")
  (kind, to, text) = (request.text_at("kind"), request.text_at("to"), request.text_at("text"))
  if @bad_numbers.has(to) { return FakeResponse { status: 422 } }
  if kind != "call" and edit @failures_left.get(to) is some(left) and left > 0 {
    left -= 1
    return FakeResponse { status: 503 }
  }

  if @sent.get(key) is some(first) {
    expect first.to == to and first.text == text  // A repeat says just the same.
    return FakeResponse { status: 202 }
  }

  if kind == "call" {
    for line in @script.filter(line => line.phone == to) {
      @upcoming.push(Said { at: request.at + line.after, phone: to, reply: line.reply })
    }
  } else {
    // Nobody gets two orders, unless they were stood down and then called again.
    earlier = @sent.values().filter(other => other.to == to).map(other => other.kind)
    is_recalled = @expects_recalls and earlier.last() == "call" and not earlier.has("assignment")
    expect is_recalled or earlier.all(other => other == "call")

    // No two people get the same seat. Each crew here has one of each.
    seat = text.cut('.').0
    expect kind == "stand_down" or not @sent.any((_, other) => other.text.cut('.').0 == seat)
  }

  @sent[key] = Sent { at: request.at, kind, to, text }
  FakeResponse { status: 202, delay_ms: @message_delay.ms() }
}

fn Phones.list_replies(edit self, request: PeerRequest) -> FakeResponse {
  if @are_replies_down {
    return match @outage {
      :error => FakeResponse { status: 503 }
      :hang => FakeResponse { status: 504, delay_ms: 60_000 }
      :nonsense => FakeResponse { body: "<html>" }
    }
  }

  @replies += @upcoming.filter(said => said.at <= request.at).sorted_by(said => said.at)
  @upcoming.retain(said => said.at > request.at)
  after = request.query.get("after")?.to_int() else panic("`after` is a number")
  var entries = List<Text>()
  for at, said in @replies {
    entry = json.object().put("number", at + 1).put("from", said.phone).put("reply", said.reply)
    if at >= after { entries.push(entry.finish()) }
  }

  body = json.object().raw_list("replies", entries).finish()
  FakeResponse { body, delay_ms: @reply_delay.ms() }
}

with Peers = Phones {}

fn says(person: Int, reply: Str, after: Duration) {
  Peers.script.push(Line { phone: "+{person}", after, reply })
}

// What they were last told, as "Alpha pilot", "stand down" or "nothing".
fn order_of(person: Int) -> Text {
  sent = Peers.sent.values()
  order =
    sent.last_where(each => each.to == "+{person}" and each.kind != "call") else return "nothing"
  if order.kind == "stand_down" { return "stand down" }
  seat = order.text.cut_text("in crew ").1 else panic("an assignment names its crew")
  seat.cut('.').0.replace(", as", "")
}

fn orders(count: Size) -> Text { List.filled_by(count, person => order_of(person)).join(", ") }

// ## Running the command

fn with_plan(wanted: Plan, story: fn()) {
  variables: [Str] = ["CALLOUT_URL={peer_address("phones")}", "CALLOUT_TOKEN=placeholder-token"]
  source = json.encode(wanted)
  scenarios.run(main, autostart: false, settings: variables, files: [("plan", source.bytes)], story)
}

const command = "plan --state state"

fn run_callout() -> CommandResult {
  process = start_command(command)
  code = process.wait_for_exit(1h) else panic("a callout ends by itself")
  CommandResult { exit_code: code, stdout: process.stdout(), stderr: process.stderr() }
}

// Only Ann could be Bravo's speaker, and she's also the nearest pilot.
fn two_crews() -> Plan {
  plan_of(
    [crew("Alpha", 8m), Crew { ..crew("Bravo", 9m, "Polish"), jetty: "Slip" }],
    [
      "Ann pilot Polish 1", "Bo barrier 2", "Cy Gaelic 2", "Di pilot 2", "Eve pilot 3",
      "Fay barrier 3", "Gus barrier 3", "Hal Gaelic 3",
    ],
  )
}

const one_crew_roster: [Str] = ["Ann pilot 1", "Bo barrier 1", "Cy Gaelic 1", "Di pilot 1"]

fn one_crew() -> Plan { plan_of([crew("Alpha", 4m)], one_crew_roster) }

const plea_for_bo =
  "please tell Bo (+1): Kyle spill: you're in crew Alpha, as barrier handler. The boat leaves Quay "
    + "at 09:04 on 1 March. Set off by 09:03 on 1 March."

fn first_three_accept() {
  for person in 0..3 { says(person, "yes", 2s) }
}

// ## Tests

test "it reshuffles as answers arrive, dispatches both crews and stands down the rest" {
  with_plan(two_crews(), () => {
    for person in [0, 1, 2, 6] { says(person, "yes", 5s) }
    says(6, "no", 10s)
    for person in [3, 4, 5] { says(person, "yes", 30s) }
    says(7, "yes", 3m)

    run = run_callout()
    expect orders(8)
      == "Bravo Polish speaker, Alpha barrier handler, Alpha Gaelic speaker, "
        + "Bravo pilot, Alpha pilot, Bravo barrier handler, stand down, stand down"
    expect run.exit_code == 0 and run.stderr == "" and not run.stdout.contains("WARNING")
    expect run.stdout.contains("Alpha is complete, but is being held.")
    expect run.stdout.contains("Gus (+6) withdrew.")
    expect run.stdout.contains("Crews ready: 2 of 2.\nAlpha is DISPATCHED")

    // The members are sent to where the coordinator expects them.
    for (name, jetty, time) in [("Alpha", "Quay", "09:08"), ("Bravo", "Slip", "09:09")] {
      expect run.stdout.contains("{name} is DISPATCHED, to leave {jetty} at {time} on 1 March.")
      told = Peers.sent.values().filter(sent => sent.text.contains("in crew {name}"))
      expect told.size == 3
      expect told.all(sent => sent.text.contains("The boat leaves {jetty} at {time} on 1 March."))
    }
  })
}

test "a crew that stays short is named with what it lacked, and its volunteers go home" {
  with_plan(one_crew(), () => {
    says(0, "no", 2s)
    says(1, "yes", 2s)
    says(2, "yes", 2s)

    run = run_callout()
    expect run.exit_code == 1 and run.stdout.contains("Alpha CAN'T SAIL.\n  Missing: pilot\n")
    expect orders(4) == "stand down, stand down, stand down, stand down"
  })
}

test "a withdrawal after dispatch is reported, and the crew isn't reshuffled" {
  with_plan(one_crew(), () => {
    first_three_accept()
    says(3, "yes", 20s)
    says(0, "no", 20s)

    run = run_callout()
    expect run.exit_code == 1 and run.stdout.contains("pilot: Ann (+0) WITHDREW")
    expect orders(4) == "Alpha pilot, Alpha barrier handler, Alpha Gaelic speaker, stand down"
  })
}

test "a withdrawal from the last boat is reported after the first has left" {
  with_plan(two_crews(), () => {
    for person in 0..6 { says(person, "yes", 2s) }
    says(0, "no", 8m + 50s)
    stopped_after(10s)
    wait(8m)

    run = run_callout()
    expect run.exit_code == 1 and run.stdout.contains("Crews ready: 1 of 2.")
    expect run.stdout.ends_with("Ann (+0) WITHDREW\n  Now missing: Polish speaker\n")
  })
}

test "a bad number, a stranger and an odd reply don't stop the callout" {
  with_plan(one_crew(), () => {
    Peers.bad_numbers.push("+3")
    Peers.upcoming.push(Said { at: start, phone: "+99", reply: "yes" })
    says(0, "perhaps", 1s)
    first_three_accept()

    run = run_callout()
    expect run.exit_code == 0
    expect run.stdout.contains("the gateway refused a call to Di (+3)")
    expect run.stdout.contains("reply 1 is from +99, who isn't on the roster")
    expect run.stdout.contains("from Ann (+0), is neither a yes nor a no")
  })
}

test "if the gateway goes down for good, the coordinator is told whom to phone" {
  with_plan(one_crew(), () => {
    says(0, "yes", 2s)
    process = start_command(command)
    wait(10s)
    set_peer("phones", :down)
    expect process.wait_for_exit(10m) == 3
    expect process.stdout().count("can't read replies") == 1
    expect process.stdout().contains("NOT SENT, so please tell Ann (+0): Kyle spill: stand down.")
  })
}

test "the callout goes on when its output is lost" {
  with_plan(one_crew(), () => {
    first_three_accept()
    process = start_command(command)
    process.close_output()
    expect process.wait_for_exit(10m) == 3 and process.stderr().contains("output was lost")
    expect order_of(0) == "Alpha pilot"
  })
}

test "a bad plan is refused before anyone is called" {
  with_plan(Plan { ..one_crew(), crews: [] }, () => {
    expect run_command(command)
      == CommandResult { exit_code: 2, stderr: "callout: plan: there are no crews\n" }
    expect Peers.sent.is_empty()
  })
}

test "it won't start without a gateway, or with options that don't go together" {
  (arguments, complaint) = each(
    ("plan.json --state kyle", "CALLOUT_URL"),
    ("--state kyle --call-off", "CALLOUT_URL"),
    ("plan.json --state kyle --call-off", "--call-off"),
    ("plan.json", "--state"),
  )
  source = json.encode(one_crew())
  scenarios.run(main, autostart: false, files: [("plan.json", source.bytes)], () => {
    run = run_command(arguments)
    expect run.exit_code == 2 and run.stdout == "" and run.stderr.contains(complaint)
  })
}

test "a refused assignment is handed to the coordinator, and is sent by a later run" {
  with_plan(one_crew(), () => {
    first_three_accept()
    process = start_command(command)
    wait(1s)
    Peers.bad_numbers.push("+1")
    wait(10s)
    expect process.stdout().contains(plea_for_bo)
    expect process.wait_for_exit(10m) == 3

    Peers.bad_numbers.clear()
    run = run_callout()
    expect run.exit_code == 1 and run.stdout.contains("Bo (+1) MAY BE LATE")
    expect order_of(1) == "Alpha barrier handler"
  })
}

test "an assignment counts from when the gateway confirms it" {
  with_plan(one_crew(), () => {
    // They have to set off after three minutes.
    (down_for, late) = each((2m + 55s, 0), (3m + 1s, 3))
    first_three_accept()
    process = start_command(command)
    wait(1s)
    Peers.are_messages_down = true
    wait(down_for - 1s)
    Peers.are_messages_down = false

    expect process.wait_for_exit(10m) == min(late, 1)
    summary = process.stdout().cut_text("Crews ready").1 else panic("it ends with a summary")
    expect summary.count("MAY BE LATE") == late
    expect orders(3) == "Alpha pilot, Alpha barrier handler, Alpha Gaelic speaker"
  })
}

test "a resumed callout keeps its crew, though other answers have come since" {
  with_plan(one_crew(), () => {
    first_three_accept()
    says(0, "no", 20s)
    says(3, "yes", 20s)
    process = start_command(command)
    wait(10s)
    power_loss()
    wait(20s)

    expect run_command("--state state").stdout.contains("pilot: Ann (+0) WITHDREW")
    expect order_of(3) == "stand down" and process.stdout().contains("DISPATCHED")
  })
}

test "someone who withdrew while it was stopped isn't dispatched" {
  with_plan(one_crew(), () => {
    says(0, "yes", 2s)
    says(0, "no", 20s)
    for person in 1..4 { says(person, "yes", 15s) }
    process = start_command(command)
    wait(10s)
    process.signal(:int)
    expect process.wait_for_exit(1s) == 130 and process.stderr().contains("--state")
    wait(20s)

    expect run_callout().exit_code == 0
    expect orders(4) == "stand down, Alpha barrier handler, Alpha Gaelic speaker, Alpha pilot"
  })
}

test "of two runs at once, one does the callout and the other is refused" {
  with_plan(one_crew(), () => {
    first_three_accept()
    runs = tasks.map_index(2, _ => run_callout())
    expect runs.map(run => run.exit_code).sorted() == [0, 2]
    expect runs.any(run => run.stderr.contains("another run is using that folder"))
  })
}

test "it won't resume with another plan, or from a state that breaks the rules" {
  with_plan(one_crew(), () => {
    first_three_accept()
    expect run_command("--state state").stderr.contains("has no callout to resume")
    expect run_callout().exit_code == 0

    write_file("other", json.encode(two_crews()))
    expect run_command("other --state state").stderr.contains("has a callout with another plan")

    saved = read_file("state/callout.json") else panic("it was saved")
    write_file("state/callout.json", saved.replace(`"members":[0,1,2]`, `"members":[0,0,2]`))
    expect run_callout().exit_code == 2
  })
}

test "whatever fails, everyone who accepted gets one order, and the printed list agrees" {
  with_plan(plan_of([crew("Alpha", 3m)], one_crew_roster), () => {
    first_three_accept()
    says(3, "yes", 3s)
    says(0, "no", 3s)
    simulate(() => {
      process = start_command(command)
      wait(6s)
      process.signal(:kill)
    })

    // The fake checks that no order contradicts another.
    run = run_callout()
    expect run.exit_code <= 1
    for person, name in ["Ann", "Bo", "Cy", "Di"] {
      was_called = Peers.sent.any((_, sent) => sent.to == "+{person}")
      expect not was_called or order_of(person) != "nothing"
      expect order_of(person).starts_with("Alpha") == run.stdout.contains(": {name} (+{person})")
    }
  })
}

test "a gateway that often fails still gets the crews out" {
  with_plan(two_crews(), () => {
    for person in 0..8 { says(person, "yes", 5s) }
    set_peer("phones", :flaky(30))
    expect run_callout().exit_code == 0
    expect orders(8).count("stand down") == 2
  })
}

fn stopped_after(time: Duration) {
  process = start_command(command)
  wait(time)
  process.signal(:term)
  expect process.wait_for_exit(1s) == 143
}

test "calling off stands everyone down, for good" {
  with_plan(two_crews(), () => {
    first_three_accept()
    stopped_after(10s)

    run = run_command("--state state --call-off")
    expect run.exit_code == 1 and run.stdout.contains("Alpha was CALLED OFF.")
    expect run.stdout.ends_with(
      "Bravo was CALLED OFF.\n  Missing: pilot, barrier handler, Polish speaker\n"
    )
    expect orders(8).count("stand down") == 8

    sent = Peers.sent.size
    expect run_callout().exit_code == 1 and Peers.sent.size == sent
  })
}

test "calling off leaves a dispatched crew alone" {
  with_plan(one_crew(), () => {
    first_three_accept()
    stopped_after(10s)
    expect run_command("--state state --call-off").exit_code == 0
    expect orders(4) == "Alpha pilot, Alpha barrier handler, Alpha Gaelic speaker, stand down"
    expect run_command("plan --state other --call-off").exit_code == 2
  })
}

test "a wrong token is reported at once" {
  with_plan(one_crew(), () => {
    set_peer("phones", :status(401))
    process = start_command(command)
    wait(1s)
    expect process.stdout().contains("can't read replies") and process.stdout().contains("401")
    process.signal(:kill)
  })
}

test "a crew isn't sent anything if its dispatch can't be saved" {
  with_plan(one_crew(), () => {
    first_three_accept()
    process = start_command(command)
    wait(1500ms)
    scenarios.set_disk_fault(:full)
    expect process.wait_for_exit(10s) == 3 and process.stderr().contains("can't save")
    expect orders(4).count("nothing") == 4

    scenarios.set_disk_fault(:ok)
    expect run_callout().exit_code == 0
  })
}

test "if the disk fills after a dispatch, the coordinator is told whom to phone" {
  with_plan(one_crew(), () => {
    first_three_accept()
    says(3, "yes", 8s)
    Peers.failures_left["+1"] = 1000
    process = start_command(command)
    wait(6s)
    scenarios.set_disk_fault(:full)
    expect process.wait_for_exit(10s) == 3 and process.stdout().contains("Alpha is DISPATCHED")
    expect order_of(1) == "nothing"
    expect process.stdout().contains(plea_for_bo)
  })
}

test "whenever the disk fails, each volunteer is told or named, and a later run agrees" {
  with_plan(one_crew(), () => {
    names = ["Ann", "Bo", "Cy", "Di"]
    for person in 0..4 { says(person, "yes", 2s + 2s * person) }
    says(0, "no", 10s)
    process = start_command(command)
    wait(500ms)
    Peers.are_messages_down = each(false, true)
    wait(1s * each(0..9))
    scenarios.set_disk_fault(:full)
    expect process.wait_for_exit(10s) == 3

    output = process.stdout()
    for person, name in names {
      named = output.lines().count(line => line.starts_with("NOT ") and line.contains(name))
      if order_of(person) == "nothing" {
        expect named == output.count("{name} (+{person}) accepted.")
      }

      if output.contains("Sent an assignment to {name}") { expect named == 0 }
    }

    // By now Ann has withdrawn, so a dispatch that wasn't saved comes out differently.
    scenarios.set_disk_fault(:ok)
    Peers.are_messages_down = false
    wait(10s)
    stopped_after(5s)
    for person, name in names {
      plea = output.cut_text("please tell {name} (+{person}): ").1 else continue
      expect Peers.sent.any((_, sent) => sent.to == "+{person}" and sent.text == plea.cut('\n').0)
    }
  })
}

// ## When messages get through, but the replies can't be read

// Alpha is being held, and would be dispatched after four minutes. Its last chance is at five.
fn with_held_crew(story: fn()) {
  with_plan(two_crews(), () => {
    first_three_accept()
    story()
  })
}

fn run_with_replies_down(from: Duration, until: Duration) -> CommandResult {
  (run, _) = tasks.all(run_callout, () => {
    wait(from)
    Peers.are_replies_down = true
    sent = Peers.sent.count((_, each) => each.kind != "stand_down")
    wait(until - from)
    expect Peers.sent.count((_, each) => each.kind != "stand_down") == sent
    Peers.are_replies_down = false
  })

  run
}

test "someone whose withdrawal is read just before the last chance isn't dispatched" {
  with_held_crew(() => {
    says(0, "no", 1m)
    says(3, "yes", 1m)

    run = run_with_replies_down(10s, 3m + 58s)
    expect run.stdout.contains("Alpha is complete, but is being held.")
    expect run.stdout.count("Replies can be read again.") == 1
    expect orders(4) == "stand down, Alpha barrier handler, Alpha Gaelic speaker, Alpha pilot"
  })
}

// A is held for B, whose only speaker never answers. A's last chance begins at 20 s, and it can't
// be dispatched after 80 s.
fn with_short_notice(story: fn()) {
  wanted = plan_of(
    [crew("A", 200s), crew("B", 3h + 200s, "Polish")],
    ["Ann pilot 1", "Bo barrier 1", "Cy Gaelic 1", "Di Polish 1"],
  )
  with_plan(Plan { ..wanted, incident: "X" }, () => {
    for person in 0..3 { says(person, "yes", 1s) }
    story()
  })
}

const crew_a = "A pilot, A barrier handler, A Gaelic speaker"

const unheard =
  "WARNING: A was dispatched while the replies couldn't be read. A member may have withdrawn.\n"

// Returns what was printed by the time that A has left, and the exit code if the run is over.
fn run_through_outage(from: Duration, until: Duration) -> (Text, Int?) {
  process = start_command(command)
  wait(from)
  Peers.are_replies_down = true
  wait(until - from)
  Peers.are_replies_down = false
  code = process.wait_for_exit(205s - until)
  if code is none { process.signal(:kill) }
  (process.stdout(), code)
}

test "a held crew goes at its last chance, though the replies can't be read" {
  with_short_notice(() => {
    Peers.outage = each(Outage.all)
    (output, code) = run_through_outage(5s, 100s)
    expect orders(3) == crew_a and output.count(unheard) == 1
    expect output.contains("Crews ready: 1 of 2.") and code == 1

    // A request that hangs is given up after ten seconds.
    latest = if Peers.outage is :hang { 31 } else { 21 }
    for person in 0..3 { expect 20 <= times_of("assignment", person)[0] <= latest }
  })
}

test "a withdrawal that an outage hid is reported once it's read" {
  with_short_notice(() => {
    says(0, "no", 10s)
    (output, code) = run_through_outage(5s, 100s)
    expect orders(3) == crew_a and output.count(unheard) == 1
    expect output.contains("pilot: Ann (+0) WITHDREW\n") and code == 1
    expect output.contains("Crews ready: 0 of 2.")
  })
}

test "a withdrawal that's read before the last chance counts, whichever side of an outage" {
  with_short_notice(() => {
    (withdraws, from, until) = each((3s, 6s, 100s), (8s, 5s, 12s))
    says(0, "no", withdraws)
    (output, _) = run_through_outage(from, until)
    expect not Peers.sent.any((_, sent) => sent.kind == "assignment")
    expect output.contains("A CAN'T SAIL.") and not output.contains("was dispatched while")
  })
}

// A's members have accepted, and the run is stopped until `at`. Returns what the next one prints.
fn resumed_at(at: Duration, meanwhile: fn()) -> Text {
  stopped_after(5s)
  meanwhile()
  wait(start + at - Clock.now())
  process = start_command(command)
  wait(start + 90s - Clock.now())
  process.signal(:kill)
  process.stdout()
}

test "a run that's resumed in a crew's last seconds doesn't spend them on a request that hangs" {
  with_short_notice(() => {
    output = resumed_at(75s, () => {
      Peers.are_replies_down = true
      Peers.outage = :hang
    })

    expect orders(3) == crew_a and output.count(unheard) == 1
  })
}

// How long A has left, from a tenth of a second to 74 s.
type Tenths = Int where 1 <= it <= 740

test "no outage costs a complete crew, whenever the run is resumed" (left: Tenths, outage: Outage) {
  with_short_notice(() => {
    output = resumed_at(80s - 100ms * left, () => {
      Peers.are_replies_down = true
      Peers.outage = outage
    })

    expect orders(3) == crew_a and output.count(unheard) == 1
    for person in 0..3 { expect 20 <= times_of("assignment", person)[0] <= 80 }
  })
}

test "a run that's resumed late still waits for replies that are only slow" {
  with_short_notice(() => {
    (at, delay) = each((30s, 9s), (72s, 6s), (79s, 300ms))
    says(0, "no", 10s)
    output = resumed_at(at, () => { Peers.reply_delay = delay })
    expect not Peers.sent.any((_, sent) => sent.kind == "assignment")
    expect output.contains("Ann (+0) withdrew.") and not output.contains("WARNING")
  })
}

test "a crew that goes in an outage is only warned of once, and once it's saved" {
  with_short_notice(() => {
    stopped_after(5s)
    Peers.are_replies_down = true
    first = start_command(command)
    wait(5s)
    scenarios.set_disk_fault(:full)
    expect first.wait_for_exit(15s) == 3 and not first.stdout().contains(unheard)

    scenarios.set_disk_fault(:ok)
    second = start_command(command)
    wait(5s)
    second.signal(:kill)
    expect second.stdout().count(unheard) == 1 and orders(3) == crew_a

    third = run_callout()
    expect third.exit_code == 3 and not third.stdout.contains(unheard)
  })
}

test "a crew isn't called ready until the last replies have been read" {
  with_plan(one_crew(), () => {
    first_three_accept()
    says(0, "no", 1m)

    (until, code, said) =
      each((5m, 1, "pilot: Ann (+0) WITHDREW"), (10m, 3, "The last replies couldn't be read."))
    run = run_with_replies_down(10s, until)
    expect run.exit_code == code and run.stdout.contains(said)
  })
}

// ## When an assignment arrives late

// Alpha leaves at 00:10:45 on 2 March, an hour ahead of UTC. Ann is 25 minutes away.
fn with_night_boat(story: fn()) {
  departs = Departure { at: start + 14h + 10m + 45s, offset: 60 }
  wanted = plan_of(
    [Crew { ..crew("Alpha", 0s), jetty: "Kyle", departs }],
    ["Ann pilot 25", "Bo barrier 0", "Cy Gaelic 10"],
  )
  with_plan(wanted, () => {
    first_three_accept()
    story()
  })
}

const to_ann =
  "Kyle spill: you're in crew Alpha, as pilot. The boat leaves Kyle at 00:10 on 2 March. "
    + "Set off by 23:45 on 1 March. If you can't get there in time, don't set off, and answer no."

const to_bo =
  "Kyle spill: you're in crew Alpha, as barrier handler. The boat leaves Kyle at 00:10 on 2 March. "
    + "Set off by 00:10 on 2 March. If you can't get there in time, don't set off, and answer no."

fn assignment_of(person: Int) -> Text? {
  try Peers.sent.get("{Peers.ids.keys()[0]}-{person}-assignment-1")?.text
}

test "an assignment that's hours early says when to set off" {
  with_night_boat(() => {
    stopped_after(10s)
    expect assignment_of(0) == to_ann and assignment_of(1) == to_bo
  })
}

test "an assignment that only goes out after the boat has left has the same words and key" {
  with_night_boat(() => {
    Peers.failures_left["+0"] = 1000
    stopped_after(10s)
    expect assignment_of(0) is none

    Peers.failures_left.clear()
    wait(start + 14h + 20m - Clock.now())
    run = run_callout()
    expect assignment_of(0) == to_ann
    expect run.exit_code == 1 and run.stdout.contains("pilot: Ann (+0) MAY BE LATE\n")
  })
}

test "the coordinator is given the same words to pass on" {
  with_night_boat(() => {
    process = start_command(command)
    wait(1s)
    Peers.bad_numbers.push("+0")
    wait(10s)
    process.signal(:kill)
    expect process.stdout().contains("NOT SENT, so please tell Ann (+0): {to_ann}\n")
  })
}

// ## What a later run remembers

test "a callout keeps its id when it's resumed, and another callout has its own" {
  with_plan(one_crew(), () => {
    stopped_after(5s)
    stopped_after(5s)
    expect Peers.ids.size == 1 and Peers.sent.size == 4

    other = start_command("plan --state other")
    wait(5s)
    other.signal(:kill)
    expect Peers.ids.size == 2 and Peers.sent.size == 8
  })
}

// Only Bo hasn't been told. This was saved when an assignment had other words.
const older_callout = """
  \{"id":"older","plan":\{"incident":"Kyle spill","crews":[\{"name":"Alpha","jetty":"Kyle",
  "departs":"2027-03-02T00:10:45+01:00","barrier_handlers":1,"language":"Gaelic"}],"roster":[
  \{"name":"Ann","phone":"+0","skills":["pilot"],"languages":[],"travel_minutes":\{"Kyle":25}},
  \{"name":"Bo","phone":"+1","skills":["barrier"],"languages":[],"travel_minutes":\{"Kyle":0}},
  \{"name":"Cy","phone":"+2","skills":[],"languages":["Gaelic"],"travel_minutes":\{"Kyle":10}}]},
  "crews":[\{"dispatched":\{"at":"2027-03-01T08:00:02Z","members":[0,1,2]}}],"contacts":[
  \{"answer":"accepted","last_call":\{"number":1,"at":"2027-03-01T08:00:00Z","progress":"ringing"},
  "told_at":"2027-03-01T08:00:02Z"},
  \{"answer":"accepted","last_call":\{"number":1,"at":"2027-03-01T08:00:00Z","progress":"ringing"}},
  \{"answer":"accepted","last_call":\{"number":1,"at":"2027-03-01T08:00:00Z","progress":"ringing"},
  "told_at":"2027-03-01T08:00:02Z"}],
  "orders":[\{"assignment":[0,0]},\{"assignment":[0,1]},\{"assignment":[0,2]}],"last_reply":3}
  """

test "a callout that an older version saved resumes, and only the untold are told" {
  with_night_boat(() => {
    write_file("state/callout.json", older_callout)
    stopped_after(10s)
    expect Peers.sent.keys() == ["older-1-assignment-1"] and assignment_of(1) == to_bo
  })
}

test "a finished callout hears nothing twice, and remembers that its crew was told in time" {
  with_plan(one_crew(), () => {
    first_three_accept()
    expect run_callout().stdout.count(" accepted.") == 3
    power_loss()

    again = run_callout()
    expect again.exit_code == 0
    expect not again.stdout.contains(" accepted.") and not again.stdout.contains("Sent ")
  })
}

// ## Calls and their timing

// How many whole seconds after the start each message of that kind reached the gateway.
fn times_of(kind: Str, person: Int) -> List<Int> {
  sent = Peers.sent.values().filter(each => each.kind == kind and each.to == "+{person}")
  sent.map(each => (each.at - start).seconds())
}

test "the search moves on at once from a bad number or a missed call, but waits for one that rings" {
  pilots: [Str] = ["A pilot 1", "B pilot 2", "C pilot 3", "D pilot 4", "E pilot 5"]
  with_plan(plan_of([crew("Alpha", 2h)], copy pilots + ["Bo barrier 1", "Cy Gaelic 1"]), () => {
    Peers.bad_numbers.push("+0")
    says(1, "unanswered", 9500ms)
    stopped_after(2m + 5s)
    expect List.filled_by(5, person => times_of("call", person)) == [[], [0], [1], [10], [121]]
  })
}

test "someone who never answers is called three times, and someone who said no only once" {
  with_plan(plan_of([crew("Alpha", 2h)], one_crew_roster), () => {
    says(3, "no", 1s)

    // Runs that are just over five minutes apart cost less than one long one.
    for _ in 0..5 {
      stopped_after(5s)
      wait(5m)
    }

    expect times_of("call", 0) == [0, 305, 610] and times_of("call", 3) == [0]
  })
}

test "a yes counts from someone who wasn't called" {
  with_plan(one_crew(), () => {
    for person in 1..4 {
      Peers.upcoming.push(Said { at: start, phone: "+{person}", reply: "yes" })
    }

    stopped_after(5s)
    expect orders(4) == "nothing, Alpha barrier handler, Alpha Gaelic speaker, Alpha pilot"
    expect Peers.sent.size == 3
  })
}

test "the wait for a slow gateway counts against the time to reach the jetty" {
  // There are five seconds to spare.
  with_plan(plan_of([crew("Alpha", 2m + 5s)], one_crew_roster), () => {
    for person in 0..3 {
      Peers.upcoming.push(Said { at: start, phone: "+{person}", reply: "yes" })
    }

    (delay, code, order) = each((4s, 0, "Alpha pilot"), (6s, 1, "stand down"))
    set_peer("phones", :slow(delay))
    expect run_callout().exit_code == code and order_of(0) == order
  })
}

test "a request that hangs doesn't cost a held crew its last minute" {
  with_held_crew(() => {
    process = start_command(command)
    wait(3m + 58s)
    set_peer("phones", :stall)
    wait(2s)
    set_peer("phones", :ok)
    wait(15s)
    expect order_of(0) == "Alpha pilot"
    process.signal(:kill)
  })
}

test "once the callout is over, the gateway is tried until it has taken nothing for five minutes" {
  with_plan(one_crew(), () => {
    says(0, "yes", 2s)
    stopped_after(5s)

    Peers.are_messages_down = true
    Peers.are_replies_down = true
    process = start_command("--state state --call-off")
    wait(4m + 55s)
    Peers.are_messages_down = false
    expect process.wait_for_exit(5m) is none and order_of(0) == "stand down"
    expect process.wait_for_exit(10s) == 3
  })
}

test "the five minutes before a redial count from when the gateway took the call" {
  with_plan(plan_of([crew("Alpha", 2h)], one_crew_roster), () => {
    Peers.are_messages_down = true
    process = start_command(command)
    wait(110s)
    Peers.are_messages_down = false
    wait(5m + 10s)
    process.signal(:kill)

    [first, second] = times_of("call", 0) else panic("Ann was called twice")
    expect first >= 110 and 300 <= second - first <= 302
  })
}

test "however the gateway falters, nobody is called twice in five minutes" {
  with_plan(plan_of([crew("Alpha", 2h)], one_crew_roster[..3]), () => {
    says(0, "unanswered", 3s)
    says(1, "unanswered", 40s)

    // It takes nothing at first, and then takes messages without saying so.
    Peers.are_messages_down = true
    Peers.are_confirmations_lost = true
    process = start_command(command)
    wait(each(0s, 30s, 115s, 150s))
    Peers.are_messages_down = false
    wait(each(0s, 20s))
    Peers.are_confirmations_lost = false
    wait(5m + 10s)
    process.signal(:kill)

    for person in 0..3 {
      [first, second] = times_of("call", person) else panic("each was called twice")
      expect second - first >= 300
    }
  })
}

// ## When there are more assignments than senders

// Crew n has its own jetty, which only people 3n to 3n + 2 can reach, in a minute.
fn separate_crews(departures: [Duration]) -> Plan {
  var wanted = plan_of([], [])
  for n, departs_in in departures {
    own = plan_of([Crew { ..crew("C{n}", departs_in), jetty: "J{n}" }], one_crew_roster[..3])
    wanted.crews += own.crews
    for member in own.roster {
      wanted.roster.push(Responder { ..member, phone: "+{wanted.roster.size}" })
    }
  }

  wanted
}

fn crew_accepts(n: Int, after: Duration) {
  for person in 3 * n..3 * n + 3 {
    Peers.upcoming.push(Said { at: start + after, phone: "+{person}", reply: "yes" })
  }
}

fn crews_ready() -> Text {
  output = run_command("--state state --call-off").stdout
  summary = output.cut_text("Crews ready: ").1 else panic("it ends with a summary")
  summary.cut('.').0
}

test "a crew that has to set off now doesn't wait behind those that have an hour" {
  with_plan(separate_crews(List.filled(40, 1h) + [2m + 5s]), () => {
    for n in 0..41 { crew_accepts(n, 0s) }
    Peers.message_delay = 9s
    stopped_after(80s)
    expect crews_ready() == "41 of 41"
  })
}

test "nor does it wait if it's dispatched after them, or a first try fails" {
  (urgent, after, failures) = (each(0, 25, 50), each(0s, 5s), each(0, 1))
  departures = List.filled_by(51, n => if n == urgent { 2m + 5s + after } else { 1h })
  with_plan(separate_crews(departures), () => {
    for n in 0..51 {
      crew_accepts(n, if n == urgent { after } else { 0s })
    }

    Peers.failures_left["+{3 * urgent}"] = failures
    Peers.message_delay = 9s
    stopped_after(80s)
    expect crews_ready() == "51 of 51"
  })
}

test "urgent assignments that keep failing don't hold up the rest" {
  with_plan(separate_crews(List.filled(12, 10m) + [1h]), () => {
    for n in 0..13 { crew_accepts(n, 0s) }
    for person in 0..36 { Peers.failures_left["+{person}"] = 1000 }
    stopped_after(15s)
    expect order_of(35) == "nothing" and order_of(36) == "C12 pilot"
  })
}

// ## Revising a callout that's stopped

// Alpha is dispatched, Bravo can't sail, Charlie is open and Di was stood down. This was saved
// before there were revisions.
const unrevised_callout = """
  \{"id":"5d1c7317-b6ab-4e8a-b241-529ada0b2546","plan":\{"incident":"Kyle spill",
  "crews":[\{"name":"Alpha","jetty":"Kyle","departs":"2037-03-01T14:00:00+01:00",
  "barrier_handlers":1,"language":"Gaelic"},\{"name":"Bravo","jetty":"Kyle",
  "departs":"2037-03-01T15:00:00+01:00","barrier_handlers":1,"language":"Polish"},
  \{"name":"Charlie","jetty":"Ferry Slip","departs":"2037-03-01T16:00:00+01:00",
  "barrier_handlers":1,"language":"Gaelic"}],"roster":[\{"name":"Ann","phone":"+447700900001",
  "skills":["pilot"],"languages":[],"travel_minutes":\{"Kyle":5}},\{"name":"Bo",
  "phone":"+447700900002","skills":["barrier"],"languages":[],"travel_minutes":\{"Kyle":10}},
  \{"name":"Cy","phone":"+447700900003","skills":[],"languages":["Gaelic"],
  "travel_minutes":\{"Kyle":10}},\{"name":"Di","phone":"+447700900004","skills":["pilot"],
  "languages":[],"travel_minutes":\{"Kyle":20}},\{"name":"Eve","phone":"+447700900005",
  "skills":["pilot"],"languages":[],"travel_minutes":\{"Ferry Slip":5}},\{"name":"Fay",
  "phone":"+447700900006","skills":["barrier"],"languages":[],"travel_minutes":\{"Ferry Slip":5}},
  \{"name":"Gus","phone":"+447700900007","skills":[],"languages":["Gaelic"],
  "travel_minutes":\{"Ferry Slip":5}}]},
  "crews":[\{"dispatched":\{"at":"2027-01-08T00:21:46.663652Z","members":[0,1,2]}},
  \{"given_up":\{"missing":["pilot","barrier_handler","speaker"],"out_of_reach":["speaker"]}},
  "open"],"contacts":[\{"answer":"accepted","last_call":\{"number":1,
  "at":"2027-01-08T00:21:45.663149Z","progress":"ringing"},
  "told_at":"2027-01-08T00:21:46.668231Z"},\{"answer":"accepted","last_call":\{"number":1,
  "at":"2027-01-08T00:21:45.663121Z","progress":"ringing"},
  "told_at":"2027-01-08T00:21:46.666051Z"},\{"answer":"accepted","last_call":\{"number":1,
  "at":"2027-01-08T00:21:45.664354Z","progress":"ringing"},
  "told_at":"2027-01-08T00:21:46.669789Z"},\{"answer":"accepted","last_call":\{"number":1,
  "at":"2027-01-08T00:21:45.664192Z","progress":"ringing"},
  "told_at":"2027-01-08T00:21:46.669838Z"},\{"answer":"silent","last_call":\{"number":1,
  "at":"2027-01-08T00:21:45.664795Z","progress":"ringing"}},\{"answer":"silent",
  "last_call":\{"number":1,"at":"2027-01-08T00:21:45.665174Z","progress":"ringing"}},
  \{"answer":"silent","last_call":\{"number":1,"at":"2027-01-08T00:21:45.665778Z",
  "progress":"ringing"}}],"orders":[\{"assignment":[0,0]},\{"assignment":[0,1]},
  \{"assignment":[0,2]},"stand_down",null,null,null],"last_reply":4}
  """

fn kyle_crew(name: Str, jetty: Str, hour: Int, language: Str) -> Crew {
  departs = Departure.read("2037-03-01T{hour}:00:00+01:00") else panic("it's a time")
  Crew { name, jetty, departs, barrier_handlers: 1, language }
}

fn kyle_person(number: Int, line: Str, travel: [(Text, u16)]) -> Responder {
  Responder {
    ..plan_of([], ["{line} 0"]).roster[0],
    phone: "+44770090000{number}",
    travel_minutes: Map.of_pairs(travel),
  }
}

fn second_plan() -> Plan {
  Plan {
    incident: "Kyle spill",
    crews: [
      kyle_crew("Delta", "Kyle", 18, "Polish"),
      kyle_crew("Alpha", "Kyle", 14, "Gaelic"),
      kyle_crew("Bravo", "Kyle", 15, "Polish"),
      kyle_crew("Charlie", "Ferry Slip", 17, "Gaelic"),
    ],
    roster: [
      kyle_person(9, "Ida barrier", [("Kyle", 15), ("Ferry Slip", 10)]),
      kyle_person(8, "Hal Polish", [("Kyle", 15)]),
      kyle_person(7, "Gus Gaelic", [("Ferry Slip", 5)]),
      kyle_person(5, "Eve pilot", [("Ferry Slip", 5)]),
      kyle_person(4, "Di pilot", [("Kyle", 20)]),
      kyle_person(3, "Cy Gaelic", [("Kyle", 10)]),
      kyle_person(2, "Bo barrier", [("Kyle", 10)]),
      kyle_person(1, "Ann pilot", [("Kyle", 5), ("Ferry Slip", 25)]),
    ],
  }
}

// There's no gateway here.
fn with_unrevised_callout(story: fn()) {
  scenarios.run(
    main,
    autostart: false,
    files: [("state/callout.json", unrevised_callout.bytes)],
    story,
  )
}

const revise_command = "revised --state state --revise"

fn revise_to(wanted: Plan) -> CommandResult {
  write_file("revised", json.encode(wanted))
  run_command(revise_command)
}

fn printing(lines: [Str]) -> CommandResult {
  CommandResult { exit_code: 0, stdout: "{lines.join("\n")}\n" }
}

fn is_refusal(result: CommandResult, reason: Str) -> Bool {
  result.exit_code == 2 and result.stdout == "" and result.stderr.contains(reason)
}

const same_roster = "Roster: 0 added, 0 changed, 0 removed."
const no_run = "No run is going, so resume the callout."

test "a callout that an older version saved is revised several times, with no gateway" {
  with_unrevised_callout(() => {
    second = second_plan()
    expect revise_to(second) == printing([
      "Added crew Delta.",
      "Reopened crew Bravo.",
      "Changed crew Charlie.",
      "Roster: 2 added, 1 changed, 1 removed.",
      no_run,
    ])
    expect revise_to(second) == printing([same_roster, no_run])

    third = Plan { ..second, crews: second.crews[..3] }
    expect revise_to(third) == printing(["Called off crew Charlie.", same_roster, no_run])

    saved = read_file("state/callout.json")
    var moved = copy third, farther = copy third
    moved.crews[1].jetty = "Ferry Slip"
    moved.crews.push(kyle_crew("Echo", "Kyle", 19, "Gaelic"))
    farther.roster[6].travel_minutes["Kyle"] = 11
    expect is_refusal(revise_to(moved), "Alpha") and is_refusal(revise_to(farther), "Alpha")
    expect is_refusal(revise_to(Plan { ..third, incident: "Skye spill" }), "incident")
    expect read_file("state/callout.json") == saved

    expect revise_to(second) == printing(["Reopened crew Charlie.", same_roster, no_run])
  })
}

test "a revision needs a sound plan and a callout, and can't call off" {
  with_unrevised_callout(() => {
    write_file("revised", json.encode(second_plan()))
    write_file("empty", json.encode(Plan { ..second_plan(), crews: [] }))
    write_file("damaged/callout.json", "[")
    (arguments, reason) = each(
      ("--state state", "PLAN"),
      ("empty --state state", "there are no crews"),
      ("missing --state state", "no such file"),
      ("revised --state state --call-off", "--call-off"),
      ("--state state --call-off", "--call-off"),
      ("revised --state kyle", "no callout"),
      ("revised --state empty", "no callout"),
      ("revised --state .", "no callout"),
      ("revised --state damaged", "can't read the callout"),
    )
    expect is_refusal(run_command("{arguments} --revise"), reason)
    expect read_file("state/callout.json") == unrevised_callout
  })
}

test "a revision is saved whole or not at all, whatever fails" {
  with_unrevised_callout(() => {
    write_file("revised", json.encode(second_plan()))
    scenarios.check_all_or_nothing(revise_command)
  })
}

test "a revision that can't be saved exits with 3, and can be repeated" {
  with_unrevised_callout(() => {
    write_file("revised", json.encode(second_plan()))
    scenarios.set_disk_fault(:full)
    failed = run_command(revise_command)
    expect failed.exit_code == 3 and failed.stdout == ""

    scenarios.set_disk_fault(:ok)
    expect run_command(revise_command).stdout.starts_with("Added crew Delta.\n")
  })
}

// The plan with more people, whose phones go on from the last one's.
fn joined_by(take wanted: Plan, people: [Str]) -> Plan {
  for responder in plan_of(wanted.crews, people).roster {
    wanted.roster.push(Responder { ..responder, phone: "+{wanted.roster.size}" })
  }

  wanted
}

test "a crew that couldn't sail is reopened, and sails when the callout is resumed" {
  first = plan_of([crew("A", 3h, "Polish")], ["Ann pilot 1", "Bo barrier 1"])
  with_plan(first, () => {
    first_three_accept()
    expect run_callout().exit_code == 1
    expect revise_to(joined_by(first, ["Cy Polish 1"]))
      == printing(["Reopened crew A.", "Roster: 1 added, 0 changed, 0 removed.", no_run])
    expect Peers.sent.is_empty()

    process = start_command("--state state")
    wait(10s)
    process.signal(:kill)
    expect orders(3) == "A pilot, A barrier handler, A Polish speaker"
  })
}

// ## Revising a callout that's running

// Starts the callout, and lets it run for ten seconds before the story.
fn while_running(story: fn(HostProcess)) {
  process = start_command(command)
  wait(10s)
  story(process)
  process.signal(:kill)
}

fn says_now(person: Int, reply: Str) {
  Peers.upcoming.push(Said { at: Clock.now(), phone: "+{person}", reply })
}

// The kinds of message that they were sent, in order. Each had a key of its own.
fn messages_to(person: Int) -> Text {
  Peers.sent.values().filter(sent => sent.to == "+{person}").map(sent => sent.kind).join(" ")
}

fn crew_of_three() -> Plan {
  plan_of([crew("A", 3h)], ["Eve pilot 1", "Bo barrier 1", "Cy Gaelic 1"])
}

fn with_crew_b(take wanted: Plan) -> Plan {
  wanted.crews.push(crew("B", 4h))
  wanted
}

test "a pilot who's left out is stood down, and the others carry on with a new one" {
  with_plan(crew_of_three(), () => {
    for person in [0, 1, 3] { says(person, "yes", 2s) }
    while_running(process => {
      var wanted = joined_by(crew_of_three(), ["Di pilot 1"])
      _ = wanted.roster.remove(0)
      wanted.roster.reverse()
      expect revise_to(wanted) == printing(["Roster: 1 added, 0 changed, 1 removed."])
      wait(5s)
      expect process.stdout().contains(" Roster: 1 added, 0 changed, 1 removed.\n")
      expect messages_to(0) == "call stand_down" and messages_to(3) == "call"

      says_now(2, "yes")
      wait(5s)
      expect orders(4) == "stand down, A barrier handler, A Gaelic speaker, A pilot"
      expect messages_to(1) == "call assignment"
    })
  })
}

test "of two crews that leave together, the one that's now listed first sails" {
  first = plan_of(
    [crew("A", 6m), crew("B", 6m)],
    ["Ann pilot 1", "Bo barrier 1", "Cy barrier 1", "Di Gaelic 1"],
  )
  with_plan(first, () => {
    first_three_accept()
    while_running(process => {
      expect revise_to(Plan { ..first, crews: first.crews.reversed() }) == printing([same_roster])
      says_now(3, "yes")
      wait(5s)
      expect process.stdout().contains("B is complete, but is being held.")
      expect process.wait_for_exit(10m) == 1 and order_of(0) == "B pilot"
    })
  })
}

test "a callout that's killed just after a revision resumes by the new plan" {
  with_plan(crew_of_three(), () => {
    while_running(_ => {
      expect revise_to(with_crew_b(crew_of_three())).exit_code == 0
      if each(false, true) { power_loss() }
    })

    expect is_refusal(run_command(command), "another plan")
    process = start_command(each("--state state", "revised --state state"))
    wait(2s)
    expect process.stdout().contains("B is missing")
    process.signal(:kill)
  })
}

test "a crew that a revision leaves out is reported and counted as called off" {
  with_plan(with_crew_b(one_crew()), () => {
    first_three_accept()
    while_running(process => {
      expect revise_to(one_crew()) == printing(["Called off crew B.", same_roster])
      expect process.wait_for_exit(10m) == 1 and process.stdout().contains("Crews ready: 1 of 2.")
      expect process.stdout()
        .ends_with("B was CALLED OFF.\n  Missing: pilot, barrier handler, Gaelic speaker\n")
    })
  })
}

test "a crew that can't sail is still reported and counted once it's left out" {
  var first = one_crew()
  first.crews.push(crew("B", 4h, "Polish"))
  with_plan(first, () => {
    first_three_accept()
    while_running(process => {
      expect revise_to(one_crew()) == printing([same_roster])
      expect process.wait_for_exit(10m) == 1
      summary = process.stdout().cut_text("Crews ready").1 else panic("it ends with a summary")
      expect summary.starts_with(": 1 of 2.") and summary.contains("B CAN'T SAIL.")
    })
  })
}

test "a run decides by the new plan even in an outage" {
  with_short_notice(() => {
    Peers.outage = each(Outage.all)
    process = start_command(command)
    wait(5s)
    Peers.are_replies_down = true
    var delayed = plan.parse(read_file("plan") else panic("it's there"))
    delayed.crews[0].departs.at += 2m
    expect revise_to(delayed) == printing(["Changed crew A.", same_roster])

    wait(start + 160s - Clock.now())
    expect orders(3) == crew_a and times_of("assignment", 0)[0] >= 140
    process.signal(:kill)
  })
}

test "a revision that's overtaken by a dispatch is refused, and the run carries on" {
  with_plan(crew_of_three(), () => {
    var moved = crew_of_three()
    moved.crews[0].departs.at += 1h
    write_file("revised", json.encode(moved))
    while_running(process => {
      operation = each(1..=40)
      (result, _) = sim.pause_at_file_operation(
        operation,
        1m,
        () => run_command(revise_command),
        _ => {
          for person in 0..3 { says_now(person, "yes") }
          wait(3s)
        },
      )

      for person in 0..3 { says_now(person, "yes") }
      wait(3s)
      if operation == 1 { expect result.exit_code == 2 }
      if result.exit_code != 0 { expect is_refusal(result, "crew A has been dispatched") }
      time = if result.exit_code == 0 { "13:00" } else { "12:00" }
      expect Peers.sent.count((_, sent) => sent.text.contains("leaves Quay at {time}")) == 3
      expect process.exit_code() is none
    })
  })
}

test "revisions that come together take turns, with a run or as one starts" {
  with_plan(crew_of_three(), () => {
    stopped_after(2s)
    for n in 0..3 {
      write_file("plan{n}", json.encode(Plan { ..crew_of_three(), crews: [crew("N{n}", 3h)] }))
    }

    var commands = List.filled_by(3, n => "plan{n} --state state --revise")
    resume_at = each(0..=3)
    commands.insert(resume_at, "--state state")
    var processes = commands.map(line => start_command(line))
    wait(10s)
    run = processes.remove(resume_at)
    expect run.exit_code() is none
    run.signal(:kill)
    expect processes.all(process => process.exit_code() == 0)

    // Each one saw the one before it.
    output = processes.map(process => process.stdout()).join("")
    expect output.count("Added crew N") == 3 and output.count("Called off crew N") == 2
    expect crews_ready() == "0 of 4"
  })
}

test "a revision as a run ends is either acted on, or says to resume" {
  with_plan(one_crew(), () => {
    Peers.expects_recalls = true  // Di is stood down in the last round.
    first_three_accept()
    process = start_command(command)
    wait(4m - 2s + 250ms * each(0..16))
    result = revise_to(joined_by(with_crew_b(one_crew()), [
      "Eve pilot 1", "Fay barrier 1", "Gus Gaelic 1",
    ]))
    wait(5s)
    expect result.exit_code == 0 and result.stdout.starts_with("Added crew B.\n")
    expect result.stdout.contains(no_run) == (process.exit_code() is not none)
    expect result.stdout.contains(no_run) == (messages_to(5) == "")
    process.signal(:kill)
    expect crews_ready() == "1 of 2"
  })
}

test "whatever fails beside a run, a revision is whole, and is kept if it exited with 0" {
  with_plan(crew_of_three(), () => {
    write_file("revised", json.encode(joined_by(with_crew_b(crew_of_three()), ["Di pilot 1"])))
    stopped_after(2s)
    first = simulate(() => {
      process = start_command("--state state")
      wait(500ms)
      result = run_command(revise_command)
      process.signal(:kill)
      result
    })

    power_loss()
    again = run_command(revise_command)
    whole = printing(["Added crew B.", "Roster: 1 added, 0 changed, 0 removed.", no_run])
    expect again == printing([same_roster, no_run]) or (again == whole and first.exit_code != 0)
  })
}

test "a revision that a run doesn't answer exits with 3, and isn't taken later" {
  with_plan(crew_of_three(), () => {
    while_running(process => {
      process.signal(:stop)
      write_file("revised", json.encode(with_crew_b(crew_of_three())))
      expect start_command(revise_command).wait_for_exit(61s) == 3

      process.signal(:cont)
      wait(15s)
      expect run_command(revise_command).stdout == "Added crew B.\n{same_roster}\n"
    })
  })
}

test "a revision beside a call-off that's still sending comes after it" {
  with_plan(crew_of_three(), () => {
    stopped_after(2s)
    Peers.are_messages_down = true
    process = start_command("--state state --call-off")
    wait(each(0s, 5s))
    expect revise_to(joined_by(crew_of_three(), ["Di pilot 1", "Fay barrier 1", "Gus Gaelic 1"]))
      == printing(["Reopened crew A.", "Roster: 3 added, 0 changed, 0 removed.", no_run])

    Peers.are_messages_down = false
    expect process.wait_for_exit(10s) == 1 and process.stdout().ends_with("resume the callout.\n")
    expect messages_to(0) == "call stand_down" and messages_to(3) == ""

    resumed = start_command("--state state")
    wait(2s)
    expect messages_to(3) == "call"
    resumed.signal(:kill)
  })
}

// ## Calling again those who were sent home

// A is dispatched after three seconds, and Di is its spare pilot.
fn with_spare_pilot(story: fn()) {
  with_plan(plan_of([crew("A", 3h)], one_crew_roster), () => {
    Peers.expects_recalls = true
    for person in [0, 1, 2, 4, 5] { says(person, "yes", 2s) }
    Peers.upcoming.push(Said { at: start + 1s, phone: "+3", reply: "yes" })
    story()
  })
}

// B's only pilot would be Di.
fn add_crew_b() {
  wanted = with_crew_b(plan_of([crew("A", 3h)], one_crew_roster))
  expect revise_to(joined_by(wanted, ["Fay barrier 1", "Gus Gaelic 1"]))
    == printing(["Added crew B.", "Roster: 2 added, 0 changed, 0 removed."])
}

fn is_b_short_of_a_pilot(process: HostProcess) -> Bool {
  process.stdout().lines().last_where(line => line.contains(" B ")) is some(line)
    and line.ends_with("B is missing: pilot")
}

test "a new crew calls the pilot who was stood down, and waits for a new yes" {
  with_spare_pilot(() => while_running(process => {
    add_crew_b()
    wait(10s)
    expect is_b_short_of_a_pilot(process)

    says_now(3, "yes")
    wait(5s)
    expect orders(6) == "{crew_a}, B pilot, B barrier handler, B Gaelic speaker"
    expect messages_to(3) == "call stand_down call assignment"
    for person in 0..3 { expect messages_to(person) == "call assignment" }
  }))
}

test "a yes to the stand-down doesn't count, and calling off stands them down again" {
  with_spare_pilot(() => {
    while_running(process => {
      says_now(3, "yes")
      wait(each(0s, 5s))
      add_crew_b()
      wait(10s)
      expect is_b_short_of_a_pilot(process)
    })

    expect crews_ready() == "1 of 2" and messages_to(3) == "call stand_down call stand_down"
  })
}

test "someone who withdrew isn't called again, unless they've said yes since" {
  with_spare_pilot(() => {
    Peers.upcoming.push(Said { at: start + 2s, phone: "+3", reply: "no" })
    has_relented = each(false, true)
    while_running(process => {
      add_crew_b()
      wait(10s)
      if has_relented { says_now(3, "yes") }
      wait(10s)
      expect is_b_short_of_a_pilot(process)
    })

    expect crews_ready() == "1 of 2"
    expect messages_to(3)
      == if has_relented { "call stand_down call stand_down" } else { "call stand_down" }
  })
}

test "the new call waits until the gateway has taken the stand-down" {
  with_spare_pilot(() => {
    Peers.failures_left["+3"] = 1000
    while_running(process => {
      add_crew_b()
      wait(1m)
      expect is_b_short_of_a_pilot(process) and messages_to(3) == "call"

      says_now(3, "yes")
      Peers.failures_left.clear()
      wait(10s)
      expect is_b_short_of_a_pilot(process) and messages_to(3) == "call stand_down call"
    })
  })
}

test "a reply doesn't count while the gateway is turning the new call away" {
  with_spare_pilot(() => while_running(process => {
    Peers.are_messages_down = true
    add_crew_b()
    wait(250ms * each(0..4))
    for reply in each(["yes", "yes"], ["no", "yes"], ["yes", "unanswered"]) { says_now(3, reply) }
    wait(10s)
    Peers.are_messages_down = false
    wait(10s)
    expect is_b_short_of_a_pilot(process) and messages_to(3) == "call stand_down call"

    says_now(3, "yes")
    wait(5s)
    expect order_of(3) == "B pilot"
  }))
}

test "a yes to the new call counts, though its confirmation is late or lost, or the run is killed" {
  with_spare_pilot(() => {
    (delay, is_lost, is_killed) = each((8s, false, false), (0s, true, false), (8s, false, true))
    while_running(_ => {
      says(3, "yes", 0s)
      Peers.message_delay = delay
      Peers.are_confirmations_lost = is_lost
      add_crew_b()
      wait(if is_killed { 200ms } else { 5s })
    })

    Peers.are_confirmations_lost = false
    resumed = start_command("--state state")
    wait(20s)
    resumed.signal(:kill)
    expect order_of(3) == "B pilot" and messages_to(3) == "call stand_down call assignment"
  })
}

test "someone whose new call never went out isn't stood down a second time" {
  with_spare_pilot(() => {
    while_running(_ => {
      Peers.are_messages_down = true
      add_crew_b()
      wait(5s)

      // Di says no, or another pilot is found, or B is dropped with or without her.
      var wanted = plan_of([crew("A", 3h)], one_crew_roster)
      match each(0..4) {
        0 => says_now(3, "no")
        1 => {
          wanted = joined_by(with_crew_b(wanted), ["Fay barrier 1", "Gus Gaelic 1", "Hal pilot 1"])
          expect revise_to(wanted).exit_code == 0
          for person in 4..7 { says_now(person, "yes") }
        }
        2 => expect revise_to(wanted).exit_code == 0
        else => expect revise_to(Plan { ..wanted, roster: wanted.roster[..3] }).exit_code == 0
      }

      wait(5s)
      Peers.are_messages_down = false
      wait(10s)
    })

    _ = crews_ready()
    expect messages_to(3) == "call stand_down"
  })
}

test "a new call that the gateway refuses isn't tried again at once, and is followed by nothing" {
  with_spare_pilot(() => while_running(process => {
    Peers.bad_numbers.push("+3")
    add_crew_b()
    wait(1m)
    expect revise_to(plan_of([crew("A", 3h)], one_crew_roster[..3])).exit_code == 0
    wait(5s)
    expect process.stdout().count("the gateway refused") == 1
  }))
}

// ## Resuming with a plan

fn kyle_plan() -> Plan {
  crews = [("Alpha", 14), ("Bravo", 16)].map(((name, hour)) => {
    departs = Departure.read("2037-03-01T{hour}:00:00+00:00") else panic("it's a time")
    Crew { name, jetty: "Kyle", departs, barrier_handlers: 1, language: "Gaelic" }
  })

  people: [Str] = ["Ann pilot", "Bo barrier", "Cy Gaelic", "Di pilot", "Eve barrier", "Fay Gaelic"]
  roster = List.filled_by(people.size, person => near_kyle(person + 1, people[person]))
  Plan { incident: "Kyle spill", crews, roster }
}

fn near_kyle(number: Int, line: Str) -> Responder {
  kyle_person(number, line, [("Kyle", 10), ("Plockton", 25)])
}

type Edit =
  | no_di
  | stranded_di
  | nobody
  | reversed_roster
  | gus_on_top
  | no_bravo
  | reversed_crews
  | delayed_crew
  | other_incident

fn edited(take wanted: Plan, edits: [Edit]) -> Plan {
  for change in edits {
    match change {
      :no_di => wanted.roster.retain(responder => responder.name != "Di")
      :stranded_di => for edit responder in wanted.roster {
        if responder.name == "Di" { responder.travel_minutes.clear() }
      }
      :nobody => wanted.roster.clear()
      :reversed_roster => wanted.roster.reverse()
      :gus_on_top => {
        wanted.roster.retain(responder => responder.name != "Gus")
        wanted.roster.insert(0, near_kyle(7, "Gus pilot"))
      }
      :no_bravo => wanted.crews.retain(boat => boat.name != "Bravo")
      :reversed_crews => wanted.crews.reverse()
      :delayed_crew => wanted.crews[0].departs.at += 1us
      :other_incident => wanted.incident = "Skye spill"
    }
  }

  wanted
}

// Everyone has been called, nobody has answered, and the run has stopped.
fn with_kyle_callout(story: fn()) {
  with_plan(kyle_plan(), () => {
    stopped_after(2s)
    expect Peers.sent.size == 6
    story()
  })
}

// Returns what the run prints in its first seconds, or none if it's refused for its plan.
fn resume_with(source: Str) -> Text? {
  write_file("given", source)
  (saved, sent) = (read_file("state/callout.json"), Peers.sent.size)
  process = start_command("given --state state")
  code = process.wait_for_exit(2s) else {
    process.signal(:kill)
    return process.stdout()
  }

  // With too few people for any crew, a run ends at once.
  if code == 1 and process.stdout().contains("Crews ready: 0 of 2.") { return process.stdout() }

  expect code == 2 and process.stdout() == ""
  expect process.stderr() == "callout: state has a callout with another plan\n"
  expect read_file("state/callout.json") == saved and Peers.sent.size == sent
  none
}

fn resumes(given: Plan) -> Bool { resume_with(json.encode(given)) is not none }

fn stood_down() -> List<Text> {
  Peers.sent.values().filter(sent => sent.kind == "stand_down").map(sent => sent.to)
}

test "once someone is left out, it only resumes without them, and stands them down" {
  with_kyle_callout(() => {
    no_di = edited(kyle_plan(), [:no_di])
    expect revise_to(no_di) == printing(["Roster: 0 added, 0 changed, 1 removed.", no_run])
    expect not resumes(kyle_plan()) and not resumes(edited(kyle_plan(), [:stranded_di]))
    expect resumes(no_di) and stood_down() == ["+447700900004"]
  })
}

test "once a crew is left out, it only resumes without it, and reports it as called off" {
  with_kyle_callout(() => {
    no_bravo = edited(kyle_plan(), [:no_bravo])
    expect revise_to(no_bravo) == printing(["Called off crew Bravo.", same_roster, no_run])
    expect not resumes(kyle_plan())
    expect resume_with(json.encode(no_bravo))?.contains("Bravo was CALLED OFF.") == true
  })
}

test "a revision back to the first plan makes that the one to resume with" {
  with_kyle_callout(() => {
    (change, lines) = each(
      (Edit.no_di, Text("Roster: 1 added, 0 changed, 0 removed.")),
      (Edit.no_bravo, "Reopened crew Bravo.\n{same_roster}"),
    )
    between = edited(kyle_plan(), [change])
    expect revise_to(between).exit_code == 0
    expect revise_to(kyle_plan()) == printing([lines, no_run])
    expect not resumes(between) and resumes(kyle_plan())
  })
}

test "it only resumes with the roster in its revised order" {
  with_kyle_callout(() => {
    (change, added) = each((Edit.reversed_roster, 0), (Edit.gus_on_top, 1))
    revised = edited(kyle_plan(), [change])
    expect revise_to(revised) == printing(["Roster: {added} added, 0 changed, 0 removed.", no_run])
    expect resumes(revised) and not resumes(kyle_plan())
  })
}

// An older version revised this to leave out Di and Bravo, and to put Gus at the top of the roster.
const revised_callout = """
  \{"id":"ca339a58-7e72-42de-88be-e6489f16f752","plan":\{"incident":"Kyle spill",
  "crews":[\{"name":"Alpha","jetty":"Kyle","departs":"2037-03-01T14:00:00Z","barrier_handlers":1,
  "language":"Gaelic"},\{"name":"Bravo","jetty":"Kyle","departs":"2037-03-01T16:00:00Z",
  "barrier_handlers":1,"language":"Gaelic"}],"roster":[\{"name":"Ann","phone":"+447700900001",
  "skills":["pilot"],"languages":[],"travel_minutes":\{"Kyle":10,"Plockton":25}},\{"name":"Bo",
  "phone":"+447700900002","skills":["barrier"],"languages":[],"travel_minutes":\{"Kyle":10,
  "Plockton":25}},\{"name":"Cy","phone":"+447700900003","skills":[],"languages":["Gaelic"],
  "travel_minutes":\{"Kyle":10,"Plockton":25}},\{"name":"Di","phone":"+447700900004",
  "skills":["pilot"],"languages":[],"travel_minutes":\{}},\{"name":"Eve","phone":"+447700900005",
  "skills":["barrier"],"languages":[],"travel_minutes":\{"Kyle":10,"Plockton":25}},\{"name":"Fay",
  "phone":"+447700900006","skills":[],"languages":["Gaelic"],"travel_minutes":\{"Kyle":10,
  "Plockton":25}},\{"name":"Gus","phone":"+447700900007","skills":["pilot"],"languages":[],
  "travel_minutes":\{"Kyle":10,"Plockton":25}}]},"crews":["open",\{"given_up":\{"missing":["pilot",
  "barrier_handler","speaker"],"out_of_reach":[]}}],"contacts":[\{"answer":"silent",
  "last_call":\{"number":1,"at":"2027-01-08T01:13:46.784138Z","progress":"ringing"},
  "standing":"listed","recalls":0},\{"answer":"silent","last_call":\{"number":1,
  "at":"2027-01-08T01:13:46.784835Z","progress":"ringing"},"standing":"listed","recalls":0},
  \{"answer":"silent","last_call":\{"number":1,"at":"2027-01-08T01:13:46.785801Z",
  "progress":"ringing"},"standing":"listed","recalls":0},\{"answer":"silent",
  "last_call":\{"number":1,"at":"2027-01-08T01:13:46.787256Z","progress":"ringing"},
  "standing":"left_out","recalls":0},\{"answer":"silent","last_call":\{"number":1,
  "at":"2027-01-08T01:13:46.787352Z","progress":"ringing"},"standing":"listed","recalls":0},
  \{"answer":"silent","last_call":\{"number":1,"at":"2027-01-08T01:13:46.788181Z",
  "progress":"ringing"},"standing":"listed","recalls":0},\{"answer":"silent","standing":"listed",
  "recalls":0}],"orders":[null,null,null,null,null,null,null],"last_reply":0,"left_out_crews":1,
  "listed_people":[6,0,1,2,4,5]}
  """

test "a callout that an older version revised resumes with its revised plan" {
  with_plan(kyle_plan(), () => {
    write_file("state/callout.json", revised_callout)
    expect not resumes(kyle_plan())
    expect resumes(edited(kyle_plan(), [:no_di, :no_bravo, :gus_on_top]))
  })
}

test "the layout of the plan's JSON doesn't count" {
  with_kyle_callout(() => {
    latest = edited(kyle_plan(), [:no_di])
    expect revise_to(latest).exit_code == 0
    source = json.encode(latest)
      .replace(`"Kyle":10,"Plockton":25`, `"Plockton":25,"Kyle":10`)
      .replace(`"languages":[],`, "")
      .replace(":00Z", ":00+00:00")
      .replace(",", ",\n  ")
    expect resume_with(source) is not none
  })
}

test "after any revisions, it resumes with the last plan that was saved, and no other" (seed: u32) {
  with_kyle_callout(() => {
    Peers.expects_recalls = true
    var rng = random.new(Int(seed)), latest = kyle_plan(), plans: List<Plan> = [kyle_plan()]
    for _ in 0..4 {
      edits = List.filled_by(rng.below(4), _ => Edit.all[rng.below(Edit.all.size)])
      wanted = edited(kyle_plan(), edits)
      expect resumes(latest) and resumes(wanted) == (wanted == latest)

      running = if rng.below(2) == 0 { start_command("--state state") } else { none }
      wait(500ms)
      is_refused = edits.has(:other_incident)
      expect revise_to(wanted).exit_code == if is_refused { 2 } else { 0 }
      if running is some(process) { process.signal(:kill) }
      if not is_refused { latest = wanted }
      plans.push(wanted)
    }

    for given in plans { expect resumes(given) == (given == latest) }
  })
}

// ## A crew that names its pilot

fn naming(take wanted: Plan, phone: Str) -> Plan {
  wanted.crews[0].pilot = phone
  wanted
}

// Alpha names Di, though Ann is nearer.
fn hired_boat() -> Plan {
  people: [Str] = ["Ann pilot 5", "Bo barrier 10", "Cy Gaelic 10", "Di pilot 20"]
  naming(plan_of([crew("Alpha", 2h)], people), "+3")
}

const crewed_by_di = "Alpha barrier handler, Alpha Gaelic speaker, Alpha pilot"

test "only the named pilot is called for that seat, and the crew sails with them" {
  with_plan(hired_boat(), () => {
    for person in 0..4 { says(person, "yes", 2s) }
    while_running(process => {
      expect messages_to(0) == "" and orders(4) == "nothing, {crewed_by_di}"
      for person in 1..4 { expect messages_to(person) == "call assignment" }
      expect assignment_of(3)?.starts_with("Kyle spill: you're in crew Alpha, as pilot. ") == true
      expect process.stdout().lines()[0]
        == "09:00:00 Alpha is missing: pilot (Di), barrier handler, Gaelic speaker"
      expect process.stdout().contains("\n  pilot: Di (+3)\n")
    })
  })
}

test "another pilot who says yes first is stood down, even across a crash" {
  with_plan(hired_boat(), () => {
    for person in 1..3 { says(person, "yes", 2s) }
    says_now(0, "yes")
    var process = start_command(command)
    wait(10s)
    if each(false, true) {
      power_loss()
      process = start_command("--state state")
      wait(5s)
    }

    expect orders(4) == "stand down, nothing, nothing, nothing"
    expect process.stdout().contains(" Alpha is missing: pilot (Di)\n")

    says_now(3, "yes")
    wait(5s)
    process.signal(:kill)
    expect orders(4) == "stand down, {crewed_by_di}" and messages_to(0) == "stand_down"
  })
}

test "the nearer pilot goes to the crew that names nobody" {
  var wanted = joined_by(hired_boat(), ["Eve barrier 10", "Fay Gaelic 10"])
  wanted.crews.push(crew("Bravo", each(3h, 1h)))
  with_plan(wanted, () => {
    for person in 0..6 { says(person, "yes", 2s) }
    stopped_after(10s)
    expect order_of(3) == "Alpha pilot" and order_of(0) == "Bravo pilot"
  })
}

test "whatever fails, nobody else pilots a crew that names its pilot" {
  with_plan(hired_boat(), () => {
    for person in 0..3 { says_now(person, "yes") }
    Peers.upcoming.push(Said { at: start + 3s, phone: "+3", reply: "yes" })
    simulate(() => {
      process = start_command(command)
      wait(6s)
      process.signal(:kill)
    })

    stopped_after(10s)
    expect orders(4) == "stand down, {crewed_by_di}"
  })
}

test "a plan whose pilot isn't on the roster is refused before anyone is called" {
  with_plan(naming(hired_boat(), "+99"), () => {
    stderr = "callout: plan: crew Alpha's pilot, \"+99\", isn't on the roster\n"
    expect run_command(command) == CommandResult { exit_code: 2, stderr }
    expect Peers.sent.is_empty() and read_file("state/callout.json") is none
  })
}

test "a saved callout whose pilot isn't on the roster can't be resumed or revised" {
  with_plan(hired_boat(), () => {
    stopped_after(2s)
    saved = read_file("state/callout.json") else panic("it was saved")
    write_file("state/callout.json", saved.replace(`"pilot":"+3"`, `"pilot":"+99"`))
    expect is_refusal(run_command("--state state"), "+99")
    expect is_refusal(revise_to(hired_boat()), "+99")
  })
}

test "it won't resume from a state in which someone else pilots the crew" {
  with_plan(hired_boat(), () => {
    for person in 0..4 { says_now(person, "yes") }
    stopped_after(5s)
    saved = read_file("state/callout.json") else panic("it was saved")
    write_file("state/callout.json", saved.replace(`"pilot":"+3"`, `"pilot":"+0"`))
    expect is_refusal(run_command("--state state"), "can't read the callout")
  })
}

// ## Revising who's named

// Alpha and Bravo are open, and nobody has answered. This was saved before crews named pilots.
const unanswered_callout = """
  \{"id":"ca339a58-7e72-42de-88be-e6489f16f752","plan":\{"incident":"Kyle spill",
  "crews":[\{"name":"Alpha","jetty":"Kyle","departs":"2037-03-01T14:00:00Z","barrier_handlers":1,
  "language":"Gaelic"},\{"name":"Bravo","jetty":"Kyle","departs":"2037-03-01T16:00:00Z",
  "barrier_handlers":1,"language":"Gaelic"}],"roster":[\{"name":"Ann","phone":"+447700900001",
  "skills":["pilot"],"languages":[],"travel_minutes":\{"Kyle":10,"Plockton":25}},\{"name":"Bo",
  "phone":"+447700900002","skills":["barrier"],"languages":[],"travel_minutes":\{"Kyle":10,
  "Plockton":25}},\{"name":"Cy","phone":"+447700900003","skills":[],"languages":["Gaelic"],
  "travel_minutes":\{"Kyle":10,"Plockton":25}},\{"name":"Di","phone":"+447700900004",
  "skills":["pilot"],"languages":[],"travel_minutes":\{"Kyle":10,"Plockton":25}},\{"name":"Eve",
  "phone":"+447700900005","skills":["barrier"],"languages":[],"travel_minutes":\{"Kyle":10,
  "Plockton":25}},\{"name":"Fay","phone":"+447700900006","skills":[],"languages":["Gaelic"],
  "travel_minutes":\{"Kyle":10,"Plockton":25}}]},"crews":["open","open"],
  "contacts":[\{"answer":"silent","last_call":\{"number":1,"at":"2027-01-08T01:13:46.784138Z",
  "progress":"ringing"},"standing":"listed","recalls":0},\{"answer":"silent",
  "last_call":\{"number":1,"at":"2027-01-08T01:13:46.784835Z","progress":"ringing"},
  "standing":"listed","recalls":0},\{"answer":"silent","last_call":\{"number":1,
  "at":"2027-01-08T01:13:46.785801Z","progress":"ringing"},"standing":"listed","recalls":0},
  \{"answer":"silent","last_call":\{"number":1,"at":"2027-01-08T01:13:46.787256Z",
  "progress":"ringing"},"standing":"listed","recalls":0},\{"answer":"silent",
  "last_call":\{"number":1,"at":"2027-01-08T01:13:46.787352Z","progress":"ringing"},
  "standing":"listed","recalls":0},\{"answer":"silent","last_call":\{"number":1,
  "at":"2027-01-08T01:13:46.788181Z","progress":"ringing"},"standing":"listed","recalls":0}],
  "orders":[null,null,null,null,null,null],"last_reply":0,"left_out_crews":0}
  """

fn with_unanswered_callout(story: fn()) {
  scenarios.run(
    main,
    autostart: false,
    files: [("state/callout.json", unanswered_callout.bytes)],
    story,
  )
}

const anns_phone = "+447700900001"
const dis_phone = "+447700900004"

test "a revision names a pilot, names another and drops the name" {
  with_unanswered_callout(() => {
    changed = printing(["Changed crew Alpha.", same_roster, no_run])
    expect revise_to(naming(kyle_plan(), dis_phone)) == changed
    expect revise_to(naming(kyle_plan(), dis_phone)) == printing([same_roster, no_run])

    by_ann = naming(kyle_plan(), anns_phone)
    expect revise_to(by_ann) == changed
    expect is_refusal(
      revise_to(Plan { ..by_ann, roster: by_ann.roster[1..] }),
      "crew Alpha's pilot, \"{anns_phone}\",",
    )
    expect revise_to(kyle_plan()) == changed
  })
}

test "a revision can't name a stranger" {
  with_unanswered_callout(() => {
    refused = revise_to(naming(kyle_plan(), "+447700900099"))
    expect is_refusal(refused, "crew Alpha's pilot, \"+447700900099\",")
    expect read_file("state/callout.json") == unanswered_callout
  })
}

test "a new crew can name someone who joins with it" {
  with_unanswered_callout(() => {
    var wanted = kyle_plan()
    gus = kyle_person(7, "Gus pilot", [("Plockton", 5)])
    var charlie = Crew { ..wanted.crews[1], name: "Charlie", jetty: "Plockton", pilot: gus.phone }
    charlie.departs.at += 2h
    wanted.crews.push(charlie)
    wanted.roster.insert(0, gus)
    expect revise_to(wanted)
      == printing(["Added crew Charlie.", "Roster: 1 added, 0 changed, 0 removed.", no_run])
  })
}

test "a plan with a different pilot is another plan" {
  with_kyle_callout(() => {
    by_di = naming(kyle_plan(), dis_phone)
    expect not resumes(by_di) and revise_to(by_di).exit_code == 0
    expect not resumes(kyle_plan()) and not resumes(naming(kyle_plan(), anns_phone))
    expect resume_with(json.encode(by_di))?.contains("Alpha is missing: pilot (Di),") == true
  })
}

test "a crew that's left out along with its pilot still gives their name" {
  with_kyle_callout(() => {
    var by_di = kyle_plan()
    by_di.crews[1].pilot = dis_phone
    without = edited(by_di, [:no_bravo, :no_di])
    expect revise_to(by_di).exit_code == 0 and revise_to(without).exit_code == 0

    output = resume_with(json.encode(without))
    expect output?.contains("Bravo was CALLED OFF.\n  Missing: pilot (Di),") == true
  })
}

test "when the named pilot says no, nobody else is called until a revision allows it" {
  with_plan(hired_boat(), () => {
    first_three_accept()
    says(3, "no", 2s)
    Peers.expects_recalls = true
    has_volunteered = each(false, true)
    if has_volunteered { says_now(0, "yes") }
    while_running(process => {
      expect process.stdout().ends_with(" Alpha is missing: pilot (Di)\n")
      expect messages_to(0) == if has_volunteered { "stand_down" } else { "" }

      var wanted = naming(hired_boat(), "+0")
      if each(false, true) { wanted.crews[0].pilot = none }
      expect revise_to(wanted) == printing(["Changed crew Alpha.", same_roster])
      wait(10s)
      expect messages_to(0).ends_with("call assignment")
      expect orders(3) == "Alpha pilot, Alpha barrier handler, Alpha Gaelic speaker"
    })
  })
}

test "a revision that names a pilot as another says yes is either heeded or refused" {
  var unnamed = hired_boat()
  unnamed.crews[0].pilot = none
  with_plan(unnamed, () => {
    for person in 1..3 { says(person, "yes", 2s) }
    says(0, "yes", 11s)
    while_running(_ => {
      delay = 250ms * each(0..=10)
      wait(delay)
      result = revise_to(hired_boat())
      wait(5s)
      if delay == 0s { expect result.exit_code == 0 }
      if result.exit_code == 0 {
        expect delay < 2500ms and orders(4) == "stand down, nothing, nothing, nothing"
      } else {
        expect is_refusal(result, "crew Alpha has been dispatched") and order_of(0) == "Alpha pilot"
      }
    })
  })
}

// ## Naming someone who couldn't pilot the crew

const eves_phone = "+447700900005"

fn is_refusal_of(result: CommandResult, phone: Str, lack: Str) -> Bool {
  is_refusal(result, "crew Alpha's pilot, \"{phone}\", {lack}\n")
}

const no_skill = "lacks the pilot skill"

test "a new callout that names a handler as its pilot is refused, and saves nothing" {
  with_plan(naming(kyle_plan(), eves_phone), () => {
    process = start_command(command)
    expect process.wait_for_exit(5s) == 2 and process.stdout() == ""
    expect process.stderr() == "callout: crew Alpha's pilot, \"{eves_phone}\", {no_skill}\n"
    expect Peers.sent.is_empty() and read_file("state/callout.json") is none
  })
}

test "a revision is refused if a named pilot lacks the skill or the way, but two crews may name one" {
  with_unanswered_callout(() => {
    expect is_refusal_of(revise_to(naming(kyle_plan(), eves_phone)), eves_phone, no_skill)
    expect revise_to(kyle_plan()) == printing([same_roster, no_run])

    by_di = naming(kyle_plan(), dis_phone)
    expect revise_to(by_di) == printing(["Changed crew Alpha.", same_roster, no_run])

    var unskilled = copy by_di, stranded = copy by_di, twice = copy by_di
    unskilled.roster[3].skills = [:barrier]
    stranded.crews[0].jetty = "Plockton"
    stranded.roster[3] = kyle_person(4, "Di pilot", [("Kyle", 10)])
    twice.crews[1].pilot = dis_phone
    expect is_refusal_of(revise_to(unskilled), dis_phone, no_skill)
    expect is_refusal_of(revise_to(stranded), dis_phone, "has no travel time to Plockton")
    expect revise_to(twice) == printing(["Changed crew Bravo.", same_roster, no_run])
  })
}

test "a revision can name someone whom it makes a pilot" {
  with_unanswered_callout(() => {
    var trained = naming(kyle_plan(), eves_phone)
    trained.roster[4].skills.push(:pilot)
    expect revise_to(trained)
      == printing(["Changed crew Alpha.", "Roster: 0 added, 1 changed, 0 removed.", no_run])
  })
}

test "a wrong number doesn't send a running callout's volunteers home" {
  with_plan(hired_boat(), () => {
    for person in 1..3 { says(person, "yes", 2s) }
    while_running(_ => {
      expect is_refusal_of(revise_to(naming(hired_boat(), "+1")), "+1", no_skill)
      says_now(3, "yes")
      wait(5s)
      expect orders(4) == "nothing, {crewed_by_di}"
    })
  })
}

test "a callout that was saved with such a name still resumes, and a revision puts it right" {
  with_plan(naming(kyle_plan(), eves_phone), () => {
    with_eve = `"language":"Gaelic","pilot":"+447700900005"},`
    write_file("state/callout.json", unanswered_callout.replace(`"language":"Gaelic"},`, with_eve))
    resume: Str? = each(none, command, "--state state")
    if resume is some(arguments) { expect output_of(arguments).contains("Alpha CAN'T SAIL") }

    change = if resume is none { "Changed crew Alpha." } else { "Reopened crew Alpha." }
    expect revise_to(naming(kyle_plan(), dis_phone)) == printing([change, same_roster, no_run])
  })
}

// ## When crews need the same people

test "one crew's last chance doesn't send off another that can wait" {
  wanted = plan_of(
    [
      crew_at("Kyle", "Alpha", 12m + 30s),
      crew_at("Uig", "Bravo", 1h),
      crew_at("Mallaig", "Charlie", 2h),
    ],
    [
      "Ann pilot Kyle=10,Uig=10",
      "Bo barrier Kyle=10",
      "Cy Gaelic Kyle=10",
      "Eve pilot Uig=10",
      "Fay barrier Uig=10",
      "Gus Gaelic Uig=10,Mallaig=10",
      "Hal pilot Mallaig=10",
      "Ida barrier Mallaig=10",
      "Jo Gaelic Mallaig=10",
    ],
  )
  with_plan(wanted, () => {
    for person in 0..9 {
      says(person, "yes", if person is 3 | 8 { 50s } else { 0s })
    }

    process = start_command(command)
    wait(45s)
    expect orders(9) == "{seats_of("Alpha")}{", nothing".repeat(6)}"

    wait(10s)
    expect orders(9) == "{seats_of("Alpha")}, {seats_of("Bravo")}, {seats_of("Charlie")}"
    process.signal(:kill)
  })
}

fn seats_of(name: Str) -> Text {
  "{name} pilot, {name} barrier handler, {name} Gaelic speaker"
}

// Returns the orders after 63 seconds and after 70. Bravo's last chance comes after 60.
fn contest_for_di(ann: Str, di: Str, anns_reply: Str, do_the_rest_decline: Bool) -> [Text; 2] {
  wanted = plan_of(
    [crew_at("Kyle", "Alpha", 2h), crew_at("Kyle", "Bravo", 13m), crew_at("Uig", "Charlie", 1h)],
    [
      ann,
      "Bo barrier Kyle=10",
      "Cy Gaelic Kyle=10",
      di,
      "Eve barrier Kyle=10",
      "Fay Gaelic Kyle=10",
      "Gus barrier Uig=10",
      "Hal Gaelic Uig=10",
    ],
  )
  var seen: [Text; 2] = ["", ""]
  with_plan(naming(wanted, "+3"), () => {
    says(0, anns_reply, 0s)
    for person in 1..6 {
      says(person, "yes", if person < 4 { 0s } else { 66s })
    }

    if do_the_rest_decline {
      for person in 6..8 { says(person, "no", 0s) }
    }

    process = start_command(command)
    wait(63s)
    seen[0] = orders(6)
    wait(7s)
    seen[1] = orders(6)
    expect process.stdout().contains("Charlie CAN'T SAIL") == (anns_reply == "yes")
    process.signal(:kill)
  })

  seen
}

test "a crew that has another pilot standing by leaves a named one to their own boat" {
  (ann, di) = each(
    ("Ann pilot Kyle=5,Uig=10", "Di pilot Kyle=10"),
    ("Ann pilot Kyle=10,Uig=10", "Di pilot Kyle=5"),
  )
  [first, last] = contest_for_di(ann, di, "yes", do_the_rest_decline: each(true, false))
  expect first == "{seats_of("Bravo")}, nothing, nothing, nothing"
  expect last == "{seats_of("Bravo")}, {seats_of("Alpha")}"
}

test "a crew that has no other pilot still goes with a named one" {
  [first, _] = contest_for_di("Ann pilot Kyle=5,Uig=10", "Di pilot Kyle=10", "no", true)
  expect first
    == "nothing, Bravo barrier handler, Bravo Gaelic speaker, Bravo pilot, nothing, nothing"
}

// ## When calls have to wait for the gateway

test "the only pilot is called at once, though she's last on a long roster" {
  set_time_limit(120s)
  (handlers, delay, limit) = each((4998, 500ms, 10s), (400, 5s, 20s))
  people = List<Str>.filled(1, "Cy Gaelic 5")
    + List<Str>.filled(handlers, "Bo barrier 5")
    + ["Di pilot 11"]
  di = handlers + 1
  wanted = plan_of([crew("Alpha", 14m)], people)
  with_plan(if each(true, false) { naming(wanted, "+{di}") } else { wanted }, () => {
    for person in [0, 1, di] { says(person, "yes", 0s) }
    Peers.message_delay = delay
    stopped_after(limit)
    expect order_of(di) == "Alpha pilot"
    expect orders(2) == "Alpha Gaelic speaker, Alpha barrier handler"
  })
}

// The seats of one role in one crew, which only its own `people` can fill.
data Vacancy { seats: Int, people: Int, is_soon_filled: Bool, calls: Int = 0 }

test "empty seats take turns, and come before those that have been filled" (seed: u32) {
  var rng = random.new(Int(seed)), crews = List<Crew>(), vacancies = List<Vacancy>()
  var entries = List<(Size, Text)>()
  for n in 0..1 + rng.below(16) {
    handlers = 1 + rng.below(3)
    crews.push(Crew { ..crew_at("J{n}", "C{n}", 14m), barrier_handlers: u8(handlers) })
    for (skill, seats) in [("pilot", 1), ("barrier", handlers), ("Gaelic", 1)] {
      people = seats + rng.below(if rng.below(10) == 0 { 80 } else { 5 })
      for _ in 0..people {
        entries.push((vacancies.size, "P {skill} J{n}={1 + rng.below(9)}"))
      }

      vacancies.push(Vacancy {
        seats,
        people,
        is_soon_filled: skill != "pilot" and rng.below(3) == 0,
      })
    }
  }

  rng.shuffle(edit entries)
  with_plan(plan_of(crews, entries.map(entry => entry.1[..])), () => {
    Peers.message_delay = [300ms, 700ms, 1500ms][rng.below(3)]
    do_they_decline = rng.below(2) == 0
    for person, (vacancy, _) in entries {
      if vacancies[vacancy].is_soon_filled {
        if entries[..person].count(entry => entry.0 == vacancy) < vacancies[vacancy].seats {
          Peers.upcoming.push(Said { at: start + 500ms, phone: "+{person}", reply: "yes" })
        }
      } else if do_they_decline {
        says(person, "no", 0s)
      }
    }

    stopped_after(Peers.message_delay * (entries.size / 16 + 2))
  })

  // The calls that go out together may arrive in any order.
  for batch in Peers.sent.values()
      .chunks_by(sent => (sent.at - start).ms() / Peers.message_delay.ms()) {
    called = batch.map(sent => entries[sent.to.to_int() else panic("it's a number")].0)
    for vacancy in called { vacancies[vacancy].calls += 1 }

    empty = vacancies.filter(vacancy => not vacancy.is_soon_filled)
    for waiting in empty.filter(vacancy => vacancy.calls < vacancy.people) {
      expect empty.all(other => other.calls <= (waiting.calls / waiting.seats + 1) * other.seats)
      if batch[0].at > start + 1100ms {
        expect not called.any(vacancy => vacancies[vacancy].is_soon_filled)
      }
    }
  }

  expect vacancies.all(vacancy => vacancy.is_soon_filled or vacancy.calls == vacancy.people)
}

// Alpha leaves in 14 minutes. These people come after 400 barrier handlers, who don't answer.
fn with_crowded_roster(people: [Str], story: fn()) {
  roster = List<Str>.filled(400, "Bo barrier 5") + copy people
  with_plan(plan_of([crew("Alpha", 14m)], roster), () => {
    Peers.message_delay = 500ms
    story()
  })
}

test "a call that would free someone for an empty seat goes before those for a filled one" {
  with_crowded_roster(["Ann pilot Gaelic 5"] + List<Str>.filled(40, "Di pilot 11"), () => {
    for person in [0, 400] { says(person, "yes", 0s) }
    says(440, "yes", 0s)
    stopped_after(5s)
    expect order_of(400) == "Alpha Gaelic speaker" and order_of(440) == "Alpha pilot"
  })
}

test "a seat still gets its turn after failures, in an outage, and after a restart" {
  with_crowded_roster(["Cy Gaelic 5", "Di pilot 11"], () => {
    Peers.are_messages_down = true
    var process = start_command(command)
    wait(7s)
    Peers.are_replies_down = each(false, true)
    if each(false, true) {
      process.signal(:kill)
      process = start_command(command)
    }

    wait(2s)
    Peers.are_messages_down = false
    wait(3s)
    process.signal(:kill)
    expect messages_to(401) == "call"
  })
}

// ## When the state folder is moved

fn move_state_to_old() {
  scenarios.main_host().edit_disk(disk => {
    with Fs = edit disk { expect Fs.rename(:path("state"), :path("old")) is :done }
  })
}

// Its people's phones are +4 to +6.
fn skye_spill() -> Plan {
  both = joined_by(plan_of([crew("S", 3h)], one_crew_roster), one_crew_roster[..3])
  Plan { ..both, incident: "Skye spill", roster: both.roster[4..] }
}

fn output_of(arguments: Str) -> Text {
  process = start_command(arguments)
  expect process.wait_for_exit(5s) is none
  process.signal(:kill)
  process.stdout()
}

test "a run whose folder is renamed doesn't save over the callout that takes its name" {
  with_plan(plan_of([crew("A", 3h)], one_crew_roster), () => {
    for person in [0, 1, 2, 4, 5, 6] { says(person, "yes", 2s) }
    write_file("skye", json.encode(skye_spill()))
    while_running(first => {
      move_state_to_old()
      second = start_command("skye --state state")
      wait(10s)
      says_now(3, "yes")
      expect first.wait_for_exit(5s) == 3 and first.stderr().contains("moved, removed or replaced")
      expect second.wait_for_exit(5s) is none and order_of(3) == "nothing"
      second.signal(:kill)
    })

    expect output_of("skye --state state").contains("S is DISPATCHED")
    expect output_of("plan --state old").contains("A is DISPATCHED")
    expect orders(7) == "{crew_a}, stand down, {seats_of("S")}"
  })
}

test "a run whose folder is replaced by a copy doesn't save over a revision of it" {
  with_plan(hired_boat(), () => {
    says(1, "yes", 2s)
    while_running(process => {
      move_state_to_old()
      write_file("state/callout.json", read_file("old/callout.json") else panic("it was saved"))
      expect revise_to(naming(hired_boat(), "+0"))
        == printing(["Changed crew Alpha.", same_roster, no_run])
      for person in 0..4 { says_now(person, "yes") }
      expect process.wait_for_exit(5s) == 3 and orders(4).count("nothing") == 4
      expect process.stdout().contains("NOT DECIDED: Bo (+1)")
    })

    _ = output_of("--state state")
    expect orders(4) == "{seats_of("Alpha")}, stand down"
  })
}

fn files_in_state() -> Map<Text, List<u8>> {
  var files = scenarios.main_host().edit_disk(disk => disk.files)
  files.retain((name, _) => name.starts_with("state/"))
  files
}

test "whenever its folder is swapped, a run stops, and changes nothing in the new one" {
  with_plan(crew_of_three(), () => while_running(process => {
    // In its next rounds, the run takes a revision and dispatches a crew.
    write_file("revised", json.encode(joined_by(crew_of_three(), ["Di pilot 9"])))
    wait(100ms)
    revising = start_command(revise_command)
    wait(start + 11s - Clock.now())
    for person in 0..3 { says_now(person, "yes") }

    operation = each(1..=150)
    (_, planted) = sim.pause_at_file_operation(
      operation,
      1m,
      () => wait(500ms),
      _ => {
        move_state_to_old()
        write_file("state/callout.json", unanswered_callout)
        request = handover.Request { id: "new", plan: with_crew_b(crew_of_three()) }
        write_file("state/handover.request", json.encode(request))
        files_in_state()
      },
    )

    if operation == 150 {
      expect planted is none and revising.exit_code() == 0 and orders(3) == crew_a
    }

    files = planted else return
    expect process.wait_for_exit(2s) == 3 and revising.wait_for_exit(1s) is some(0 | 3)
    expect files_in_state() == files
    if revising.exit_code() == 0 { expect read_file("old/callout.json")?.contains("Di") == true }
    expect output_of("--state old").contains("A is DISPATCHED") and orders(3) == crew_a
  }))
}

test "nor does it save over another callout that's copied into its own folder" {
  with_plan(crew_of_three(), () => while_running(process => {
    own = read_file("state/callout.json") else panic("it was saved")
    other = each(Text(unanswered_callout), own.replace("Eve", "Eva"))
    write_file("state/callout.json", other)
    says_now(0, "yes")
    expect process.wait_for_exit(2s) == 3 and read_file("state/callout.json") == other
  }))
}
