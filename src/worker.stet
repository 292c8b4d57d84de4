// The loop that owns the state. Each round, it reads the replies, decides, and hands messages to
// the senders, which work alongside it.
import io
import tasks
import ./callout { Callout, Order }
import ./contact { Contact, Reply }
import ./dispatcher
import ./display { Display }
import ./folder { Displaced, Folder }
import ./gateway { Gateway, Heard }
import ./handover { Verdict }
import ./lineup { Gap }
import ./messages { Message }
import ./outbox { Outbox, Receipt }
import ./report
import ./revision
import ./round
import ./turns { Turns, WaitingCall }

// This has to be well under the dispatcher's margin, and so does the gateway's timeout.
const pause = 1s

// How long it keeps trying a failing gateway once the callout is over.
const patience = 5m

// A message gives way to the others each time that it has failed this often, so that neither one
// failure nor a few hopeless messages can hold up an urgent one.
const tries_per_turn = 2

// `revised` is a call-off that a revision followed, which left crews open for the next run.
pub type Ending =
  | all_crewed
  | short
  | revised
  | unconfirmed
  | interrupted
  | cannot_save(reason: Text, is_displaced: Bool)

type Worker {
  state: Callout,
  is_calling_off: Bool,
  by_phone: Map<Text, Size>,
  // By their keys, the messages that the gateway has refused, and how often others have failed.
  refused: Set<Text> = Set(),
  failures: Map<Text, Size> = Map(),
  // Those whom this run has recalled, and whose new call is known not to have reached the gateway,
  // each as they were before it.
  unreached: Map<Size, Contact> = Map(),
  turns: Turns = Turns.new(),
  has_latest_replies: Bool = true,
  shown_crews: List<Text> = [],
  shown_warnings: Set<Text> = Set(),
}

// The folder is let go as soon as this ends, however long the output takes to print.
pub fn run(
  take state: Callout,
  take store: Folder,
  phones: Gateway,
  is_calling_off: Bool,
) -> Ending {
  by_phone = state.people_by_phone()
  var worker = Worker { state, is_calling_off, by_phone }
  with Outbox = outbox.Trays.new() {
    tasks.cancel_when(
      () => worker.work(edit store, phones),
      () => outbox.deliver(due => phones.send(due)),
    )
  }
}

// Everyone who ever accepted has an order, and the gateway has confirmed it.
spec fn is_everyone_told(state: Callout) -> Bool {
  every person, contact in state.contacts {
    if contact.has_ever_accepted() {
      state.orders[person] is not none and contact.told_at is not none
    }
  }
}

fn Worker.work(edit self, edit store: Folder, phones: Gateway) -> Ending {
  // Each round asks for the replies, and nobody is called unless they came.
  claim before round.decide(_, _, has_replies) {
    Gateway.replies.calls.size > round.decide.calls.size
      and has_replies == last Gateway.replies returned _
  }

  claim before Callout.start_call(_, _, _) { last Gateway.replies returned _ }

  // And it looks for a revision before it decides.
  claim before round.decide(_, _, _) { Worker.take_revision.calls.size > round.decide.calls.size }

  // Only the coordinator can call it off.
  claim before round.call_off(_, _) { old @is_calling_off }

  // These two endings mean that every crew is settled, and everyone who accepted has been told
  // where they stand.
  claim if result is :all_crewed | :short {
    not @state.has_open_crew() and is_everyone_told(@state) and last Gateway.replies returned _
  }

  var last_busy = Clock.monotonic(), longest_wait = @longest_first_wait(), has_called_off = false
  loop {
    for receipt in Outbox.take_receipts() {
      if receipt.outcome is :sent { last_busy = Clock.monotonic() }
      @note_receipt(receipt)
    }

    @listen(phones, longest_wait)
    longest_wait = forever
    if tasks.is_canceled() { return :interrupted }

    // A call-off comes before any revision, and doesn't undo one.
    if not @is_calling_off or has_called_off {
      was_revised = @take_revision(edit store) catch e {
        return @end_unsaved("{e}", e is Displaced(_), @state.orders, Clock.now())
      }

      if was_revised { last_busy = Clock.monotonic() }
    }

    saved_orders = copy @state.orders
    earlier_contacts = copy @state.contacts
    were_open = @state.open_crews()
    now = Clock.now()
    var gaps: List<Gap>? = none
    if not @is_calling_off {
      gaps = round.decide(edit @state, now, @has_latest_replies)
    } else if not has_called_off or not @state.has_open_crew() {
      round.call_off(edit @state, now)
      has_called_off = true
    }

    @review_recalls(earlier_contacts, now)
    due = @save_and_send(edit store, gaps, now) catch e {
      return @end_unsaved("{e}", e is Displaced(_), saved_orders, now)
    }

    @show_crews(now)
    if not @has_latest_replies { @warn_of_dispatches(were_open) }

    if not @is_calling_off and not @state.is_over(now) {
      last_busy = Clock.monotonic()
    } else if (due == 0 and @has_latest_replies) or Clock.monotonic() - last_busy > patience {
      return @conclude(now)
    }

    if tasks.sleep(pause) is not :woke { return :interrupted }
  }
}

// Returns whether the plan was revised. It only fails if the state can't be saved.
fn Worker.take_revision(edit self, edit store: Folder) -> Bool {
  // --revise only hears that it's saved once the state that the run goes on with has been written.
  claim before Worker.answer(_, _, _, verdict) {
    if verdict is :saved(_, _) { Folder.keep returned _ } else { Folder.keep never called }
  }

  claim if succeeds and result {
    last Folder.keep(_, kept) returned _ and identical(kept, @state)
  } else {
    identical(@state, old @state)
  }

  // Stopping now, and not at the next save, frees a moved folder to be revised or resumed.
  waiting = {
    if not store.is_in_place() { fail Displaced.folder }
    handover.take_request(store.files)
  } catch io.Error(e) {
    @warn_once("can't take a revision: {e}")
    return false
  }

  request = waiting else return false
  revised = revision.apply(@state, request.plan, Clock.now()) catch e {
    @answer(store, request.id, :refused(e.reason))
    return false
  }

  store.keep(revised.state)
  @state = revised.state
  @by_phone = @state.people_by_phone()
  @shown_crews.clear()
  for line in revised.lines { @say(line) }
  @answer(store, request.id, :saved(revised.lines, needs_resuming: @is_calling_off))
  true
}

fn Worker.answer(edit self, store: Folder, id: Str, take verdict: Verdict) {
  handover.answer(store.files, id, verdict) catch e { @warn_once("can't answer a revision: {e}") }
}

// No crew or answer has changed, and nor has the order of anyone who had one.
spec fn keeps_decisions(was: Callout, state: Callout) -> Bool {
  state.crews == was.crews
    and state.contacts.size == was.contacts.size
    and every person, contact in state.contacts {
      contact.answer == was.contacts[person].answer
        and (was.orders[person] is none or state.orders[person] == was.orders[person])
    }
}

// Notes this round's recalls, and takes back those whose call won't be going out after all, so that
// they aren't stood down twice.
fn Worker.review_recalls(edit self, earlier_contacts: [Contact], now: Moment) {
  claim keeps_decisions(old @state, @state)

  for person, earlier in earlier_contacts {
    if @state.contacts[person].recalls > earlier.recalls { @unreached[person] = earlier }
  }

  lapsed = @unreached.keys().filter(person => {
    is_placing = @state.contacts[person].last_call?.progress is some(:placing)
    @state.orders[person] is some(:stand_down)
      or (is_placing and messages.unsent_to(@state, person, now) is none)
  })

  @take_back_recalls(Set.of(lapsed))
}

// It leaves alone anyone whose call may be going out just now.
fn Worker.take_back_recalls(edit self, people: Set<Size>) {
  claim keeps_decisions(old @state, @state)

  if people.is_empty() { return }
  for person in Outbox.withdraw_calls(people) {
    before = @unreached.swap_remove(person) else panic("only the unreached are taken back")
    @state.take_back_recall(person, before)
  }
}

// Returns how many messages are due.
fn Worker.save_and_send(edit self, edit store: Folder, gaps: List<Gap>?, now: Moment) -> Size {
  // Nothing goes out before the decision behind it is saved, so a restart can't contradict it.
  claim before Outbox.offer(_) {
    last Folder.keep(_, kept) returned _ and identical(kept, old @state)
  }

  // The senders get every message that's due, unless the gateway has refused it, and no others.
  claim if succeeds { Outbox.offer called }
  claim before Outbox.offer(offered) {
    every person in 0..old @state.orders.size {
      if messages.unsent_to(old @state, person, now) is some(message) {
        offered.has(message) or (old @refused).has(message.key())
      }
    }
  }

  claim before Outbox.offer(offered) {
    offered.all_distinct(message => message.person) and every message in offered {
      messages.unsent_to(old @state, message.person, now) == message
    }
  }

  // An assignment that hasn't failed is never behind one whose member can set off later.
  claim before Outbox.offer(offered) {
    every at, message in offered {
      every earlier in 0..at {
        (old @failures).has(message.key())
          or not messages.is_more_urgent(old @state, message.person, offered[earlier].person)
      }
    }
  }

  store.keep(@state)
  due = messages.unsent(@state, now).filter(message => not @refused.has(message.key()))
  places = @line_up_calls(due, gaps, now)
  Outbox.offer(due.sorted_by(message => @place_in_line(message, places, now)))
  due.size
}

// Returns, by person, the place of each call that would help an empty seat.
fn Worker.line_up_calls(
  edit self,
  due: [Message],
  known_gaps: List<Gap>?,
  now: Moment,
) -> Map<Size, Size> {
  for person in Outbox.take_tried() { @turns.note_try(person) }
  busy = Outbox.busy_people()
  calls = due.filter(message => message.kind is :call and not busy.has(message.person))
  if calls.is_empty() { return Map() }

  gaps = known_gaps else lineup.of_volunteers(@state, now).gaps()
  ranked =
    calls.map(call => WaitingCall { person: call.person, rank: (@setbacks(call), call.number) })
  @turns.line_up(@state.plan, gaps, ranked, now)
}

fn Worker.place_in_line(
  self,
  message: Message,
  places: Map<Size, Size>,
  now: Moment,
) -> (Size, Size, Moment) {
  place = if message.kind is :call { places.get(message.person) else places.size } else { 0 }
  (place, @setbacks(message), messages.wanted_by(@state, message.person, now))
}

// How many times it has had to give way.
fn Worker.setbacks(self, message: Message) -> Size {
  (@failures.get(message.key()) else 0) / tries_per_turn
}

// The dispatcher's margin outlasts any request for the replies, but a run may be resumed with less
// than that in hand. Then it stops waiting for them just before a complete crew would be lost.
fn Worker.longest_first_wait(self) -> Duration {
  if @is_calling_off { return forever }
  deadline = dispatcher.deadline(@state, Clock.now()) else return forever
  left = deadline - Clock.now()
  max(left - 1s, left / 2)
}

fn Worker.listen(edit self, phones: Gateway, longest_wait: Duration) {
  claim Gateway.replies.calls.size == 1
  claim @has_latest_replies == last Gateway.replies returned _

  // Whoever has said no, and no yes after it, isn't counted on.
  claim every Gateway.replies returned batch { @has_heeded(batch, batch.size) }

  // Every yes is recorded, and nobody else is taken to have said it.
  claim every Gateway.replies returned batch { @has_just_the_yeses(old @state, batch, batch.size) }
  claim if not @has_latest_replies { @state.contacts == old @state.contacts }

  replies = tasks.limit_waits(longest_wait, () => phones.replies(@state.last_reply)) catch e {
    if @has_latest_replies and not tasks.is_canceled() {
      @say("WARNING: can't read replies, so nobody can be called, and crews are held: {e.reason}")
    }

    @has_latest_replies = false
    return
  }

  if not @has_latest_replies { @say("Replies can be read again.") }
  @has_latest_replies = true

  // A reply that comes before the new call is from someone who's still stood down. If the call may
  // be going out, it's an answer to that.
  early =
    replies.filter_map(heard => @by_phone.get(heard.from)).filter(person => @unreached.has(person))
  @take_back_recalls(Set.of(early))
  for person in early { _ = @unreached.swap_remove(person) }

  for at, heard in replies {
    invariant @has_heeded(replies, at)
    invariant @has_just_the_yeses(old @state, replies, at)

    @hear(heard)
  }
}

spec fn Worker.has_heeded(self, replies: [Heard], count: Int) -> Bool {
  require count <= replies.size

  every at in 0..count {
    if replies[at].reply == "no"
        and @by_phone.get(replies[at].from) is some(person)
        and @state.contacts.get(person)?.answer is some(:accepted) {
      any later in at + 1..count {
        replies[later].reply == "yes" and @by_phone.get(replies[later].from) == person
      }
    }
  }
}

spec fn Worker.has_just_the_yeses(self, was: Callout, replies: [Heard], count: Int) -> Bool {
  require count <= replies.size

  was.contacts.size == @state.contacts.size and every person, contact in @state.contacts {
    said_yes = any at in 0..count {
      replies[at].reply == "yes" and @by_phone.get(replies[at].from) == person
    }

    contact.has_ever_accepted() == (said_yes or was.contacts[person].has_ever_accepted())
      and (contact.answer is not :accepted or said_yes or was.contacts[person].answer is :accepted)
  }
}

fn Worker.hear(edit self, heard: Heard) {
  @state.last_reply = heard.number
  person = copy @by_phone.get(heard.from)
    else return @say("WARNING: reply {heard.number} is from {heard.from}, who isn't on the roster.")

  name = report.person(@state, person)
  reply = Reply.from_name(heard.reply)
    else return @say("WARNING: reply {heard.number}, from {name}, is neither a yes nor a no.")

  @state.hear(person, reply, Clock.now())
  @say(match reply {
    :yes => "{name} accepted."
    :no if @state.contacts[person].has_ever_accepted() => "{name} withdrew."
    :no => "{name} declined."
    :unanswered => "{name} didn't pick up."
  })
}

fn Worker.note_receipt(edit self, receipt: Receipt) {
  // Only the gateway's confirmation of their order counts as telling someone.
  claim before Callout.note_told(_, person, at) {
    receipt.outcome is :sent
      and receipt.message.kind is not :call
      and person == receipt.message.person
      and at == receipt.at
  }

  // A message is only given up on if the gateway has refused that very one.
  claim every key in @refused {
    (old @refused).has(key) or (receipt.outcome is :refused(_) and key == receipt.message.key())
  }

  // And it only loses its place in line by failing.
  claim every key, _ in @failures {
    (old @failures).has(key) or (receipt.outcome is :failed(_) and key == receipt.message.key())
  }

  // A call isn't dated before the gateway's word on it, so that the waits after it are whole.
  claim if receipt.outcome is :sent
      and receipt.message.kind is :call
      and @state.contacts.get(receipt.message.person) is some(contact)
      and contact.last_call is some(call)
      and call.number == receipt.message.number {
    call.at >= receipt.at
  }

  message = receipt.message
  what = "{report.message_name(message.kind)} to {report.person(@state, message.person)}"
  if receipt.outcome.may_have_gone() { _ = @unreached.swap_remove(message.person) }
  match receipt.outcome {
    :sent => {
      if message.kind is :call {
        @state.note_call(message.person, message.number, :ringing, receipt.at)
      } else {
        @state.note_told(message.person, receipt.at)
      }

      @say("Sent {what}.")
    }
    :refused(reason) => {
      if message.kind is :call {
        @state.note_call(message.person, message.number, :ended, receipt.at)
      }

      @refused.add(message.key())
      @say("WARNING: the gateway refused {what}: {reason}")
      if message.kind is not :call { @say(@plea(message)) }
    }
    :failed(failure) => {
      if not @failures.has(message.key()) {
        @say("WARNING: still trying to send {what}: {failure.reason}")
      }

      @failures.get_or_insert(message.key(), 0) += 1
    }
  }
}

fn Worker.show_crews(edit self, now: Moment) {
  crews = report.crews(@state, now)
  for index, text in crews {
    if @shown_crews.get(index) != text { @say(text) }
  }

  @shown_crews = crews
}

fn Worker.warn_of_dispatches(self, were_open: [Size]) {
  for crew in were_open {
    if @state.crews[crew] is :dispatched(_) {
      @say(
        "WARNING: {@state.plan.crews[crew].name} was dispatched while the replies couldn't be "
          + "read. A member may have withdrawn."
      )
    }
  }
}

fn Worker.conclude(self, now: Moment) -> Ending {
  claim if result is :all_crewed {
    every crew in 0..@state.crews.size { report.is_ready(@state, crew, now) }
  }

  claim if result is :all_crewed | :short {
    not @state.has_open_crew()
      and @has_latest_replies
      and every person, contact in @state.contacts {
        if contact.has_ever_accepted() and @state.orders[person] is not none {
          contact.told_at is not none
        }
      }
  }

  sound = report.sound_crews(@state, now)
  Display.add("\nCrews ready: {sound} of {@state.crews.size}.")
  for text in @shown_crews { Display.add(text) }

  untold = messages.unsent(@state, now)
    .filter(message => @state.contacts[message.person].has_ever_accepted())
  for message in untold { Display.add(@plea(message)) }

  if not @has_latest_replies { Display.add("The last replies couldn't be read.") }
  if not untold.is_empty() or not @has_latest_replies { return :unconfirmed }
  if @state.has_open_crew() {
    Display.add("The plan was revised after the call-off, so resume the callout.")
    return :revised
  }

  if sound == @state.crews.size { :all_crewed } else { :short }
}

fn Worker.end_unsaved(
  self,
  reason: Str,
  is_displaced: Bool,
  saved_orders: [Order?],
  now: Moment,
) -> Ending {
  if tasks.is_canceled() { return :interrupted }
  @name_the_untold(saved_orders, now)
  :cannot_save(reason, is_displaced)
}

// An order that may not have been saved isn't shown, since a later run could decide otherwise.
fn Worker.name_the_untold(self, saved_orders: [Order?], now: Moment) {
  for person, contact in @state.contacts {
    if not contact.has_ever_accepted() or contact.told_at is not none { continue }
    if saved_orders[person] is none {
      Display.add("NOT DECIDED: {report.person(@state, person)} has no assignment or stand-down.")
    } else {
      message =
        messages.unsent_to(@state, person, now) else panic("an order is due until it's told")
      Display.add(@plea(message))
    }
  }
}

fn Worker.plea(self, message: Message) -> Text {
  "NOT SENT, so please tell {report.person(@state, message.person)}: {message.text}"
}

fn Worker.say(self, text: Str) { Display.add("{report.clock(@state, Clock.now())} {text}") }

fn Worker.warn_once(edit self, text: Str) {
  if @shown_warnings.add(text) { @say("WARNING: {text}") }
}
