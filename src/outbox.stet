// Sends many messages at once, in the background, so that a slow one never holds up a decision.
import tasks
import ./gateway { Outcome }
import ./messages { Kind, Message }

// Each kind of message has its own senders, so an assignment never waits behind a flood of calls.
const senders_per_kind = 16

// A sender rests for this long after a failure, to go easy on a gateway that's in trouble.
const rest = 2s

pub data Receipt { message: Message, outcome: Outcome, at: Moment }

pub shared port Outbox = Trays { offer, take_receipts, next, finish }

pub type Trays {
  // By kind, oldest first.
  waiting: List<Deque<Message>> = List.filled(Kind.all.size, Deque<Message>()),
  // Those with a message on its way, or a receipt that hasn't been taken. They're sent nothing else
  // meanwhile, so that a stand-down doesn't overtake a call.
  busy: Set<Size> = Set(),
  receipts: List<Receipt> = [],
}

pub fn Trays.new() -> Trays { Trays {} }

const offered = tasks.Notify.new()

spec fn is_waiting(trays: [Deque<Message>], message: Message) -> Bool {
  any tray in trays {
    any waiting in tray { messages.is_same(waiting, message) }
  }
}

// Makes `due` the messages that are waiting. Those that were already waiting keep their places, so
// one that failed goes to the back.
fn Trays.offer(edit self, due: [Message]) {
  spec is_one_each = due.all_distinct(message => message.person)

  // Nothing that's due is left out, unless that person's last message is still on its way.
  claim if is_one_each {
    every message in due { @busy.has(message.person) or is_waiting(@waiting, message) }
  }

  // And nothing stays that's no longer due.
  claim every tray in @waiting {
    every waiting in tray {
      any message in due { message.key() == waiting.key() }
    }
  }

  // Each tray is in the order of `due`, whatever was waiting before.
  claim every kind, tray in @waiting {
    tray.map(message => message)
      == due.filter(message => Int(message.kind) == kind and not @busy.has(message.person))
  }

  keys = Set.of(due.map(message => message.key()))
  var kept = Set<Size>()
  for at, edit tray in @waiting {
    invariant every message in due {
      if is_one_each and kept.has(message.person) { is_waiting(@waiting[..at], message) }
    }

    tray.retain(message => keys.has(message.key()))
    prove every waiting in tray {
      every message in due {
        if waiting.key() == message.key() { messages.is_same(waiting, message) }
      }
    } by {
      messages.keys_differ(waiting, message)
    }

    prove every waiting in tray {
      every message in due {
        if is_one_each and waiting.person == message.person { messages.is_same(waiting, message) }
      }
    }

    for message in tray { kept.add(message.person) }
  }

  for at, message in due {
    invariant every i, each in due {
      if is_one_each and (kept.has(each.person) or (i < at and not @busy.has(each.person))) {
        is_waiting(@waiting, each)
      }
    }

    if not kept.has(message.person) and not @busy.has(message.person) {
      @waiting[Int(message.kind)].push_back(message)
    }
  }

  offered.wake_all()
}

fn Trays.next(edit self, kind: Kind) -> Message? {
  message = try @waiting[Int(kind)].pop_front()
  @busy.add(message.person)
  message
}

fn Trays.finish(edit self, take receipt: Receipt) { @receipts.push(receipt) }

fn Trays.take_receipts(edit self) -> List<Receipt> {
  for receipt in @receipts { @busy.swap_remove(receipt.message.person) }
  replace(edit @receipts, [])
}

// Sends what's offered, until the task is canceled.
pub fn deliver(send: concurrent fn(Message) -> Outcome) {
  tasks.each_index(Kind.all.size * senders_per_kind, sender => {
    kind = Kind.all[sender / senders_per_kind]
    while offered.wait_for_item(() => Outbox.next(kind)) is :ok(message) {
      outcome = send(message)
      has_failed = outcome is :failed(_)
      Outbox.finish(Receipt { message, outcome, at: Clock.now() })
      if has_failed { _ = tasks.sleep(rest) }
    }
  })
}
