// Sends many messages at once, in the background, so that a slow one never holds up a decision.
import tasks
import ./gateway { Outcome }
import ./messages { Kind, Message }

// Each kind of message has its own senders, so an assignment never waits behind a flood of calls.
const senders_per_kind = 16

// A sender rests for this long after a failure, to go easy on a gateway that's in trouble.
const rest = 2s

pub data Receipt { message: Message, outcome: Outcome, at: Moment }

pub shared port Outbox = Trays {
  offer,
  take_receipts,
  take_tried,
  busy_people,
  next,
  finish,
  withdraw_calls,
}

pub type Trays {
  // By kind, with the next to go first.
  waiting: List<Deque<Message>> = List.filled(Kind.all.size, Deque<Message>()),
  // Those with a message on its way, or a receipt that hasn't been taken. They're sent nothing else
  // meanwhile, so that a stand-down doesn't overtake a call.
  busy: Set<Size> = Set(),
  receipts: List<Receipt> = [],
  // Those whose calls a sender has begun to try, in that order, until they're taken.
  tried: List<Size> = [],
}

pub fn Trays.new() -> Trays { Trays {} }

const offered = tasks.Notify.new()

// Makes `due` the messages that are waiting.
fn Trays.offer(edit self, due: [Message]) {
  // Nothing that's due is left out, unless that person's last message is still on its way.
  claim every message in due {
    @busy.has(message.person) or @waiting[Int(message.kind)].has(message)
  }

  // Each tray is in the order of `due`, and nothing stays that's no longer due.
  claim every kind, tray in @waiting {
    tray.map(message => message)
      == due.filter(message => Int(message.kind) == kind and not @busy.has(message.person))
  }

  @waiting = List.filled_by(Kind.all.size, kind => {
    Deque.of(due.filter(message => Int(message.kind) == kind and not @busy.has(message.person)))
  })

  offered.wake_all()
}

fn Trays.next(edit self, kind: Kind) -> Message? {
  message = try @waiting[Int(kind)].pop_front()
  @busy.add(message.person)
  if kind is :call { @tried.push(message.person) }
  message
}

fn Trays.take_tried(edit self) -> List<Size> { replace(edit @tried, []) }
fn Trays.busy_people(self) -> Set<Size> { @busy }

fn Trays.finish(edit self, take receipt: Receipt) { @receipts.push(receipt) }

fn Trays.take_receipts(edit self) -> List<Receipt> {
  for receipt in @receipts { @busy.swap_remove(receipt.message.person) }
  replace(edit @receipts, [])
}

// Takes these people's calls out of the queue. Returns those of them who can't have been sent
// anything since the receipts were last taken.
fn Trays.withdraw_calls(edit self, people: Set<Size>) -> List<Size> {
  @waiting[Int(Kind.call)].retain(message => not people.has(message.person))
  turned_away = Set.of(
    @receipts
      .filter(receipt => not receipt.outcome.may_have_gone())
      .map(receipt => receipt.message.person)
  )
  people.keys().filter(person => not @busy.has(person) or turned_away.has(person))
}

// Sends what's offered, until the task is canceled.
pub fn deliver(send: concurrent fn(Message) -> Outcome) {
  tasks.each_index(Kind.all.size * senders_per_kind, sender => {
    kind = Kind.all[sender / senders_per_kind]
    while offered.wait_for_item(() => Outbox.next(kind)) is :ok(message) {
      outcome = send(message)
      has_failed = outcome is :failed(_)
      Outbox.finish(Receipt { message, outcome, at: Clock.now() })
      if has_failed { _ = tasks.sleep(rest) }
    }
  })
}
