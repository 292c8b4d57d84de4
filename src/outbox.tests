with Outbox = Trays.new()

fn message_to(person: Size, kind: Kind) -> Message { Message { person, kind, to: "", text: "" } }

fn calls(count: Size) -> List<Message> {
  List.filled_by(count, person => message_to(person, :call))
}

// A call takes 10 s to send, and an order takes no time.
fn with_senders(story: fn()) {
  tasks.cancel_when(story, () => deliver(message => {
    if message.kind is :call { _ = tasks.sleep(10s) }
    :sent
  }))
}

fn sent_after(time: Duration) -> List<Text> {
  _ = tasks.sleep(time)
  Outbox.take_receipts().map(receipt => receipt.message.key())
}

test "calls go out together, and an assignment doesn't wait for them" {
  with_senders(() => {
    Outbox.offer(calls(40) + [message_to(40, :assignment)])
    expect sent_after(1s) == ["40-assignment-1"]
    expect sent_after(10s).size == 16
  })
}

test "a message that's offered again is sent once, and one that's no longer due isn't sent" {
  with_senders(() => {
    Outbox.offer(calls(40))
    _ = tasks.sleep(1s)
    Outbox.offer(calls(20))
    expect sent_after(1m).sorted() == calls(20).map(message => message.key()).sorted()
  })
}

test "a stand-down waits for the call that's on its way" {
  with_senders(() => {
    Outbox.offer(calls(1))
    _ = tasks.sleep(1s)
    Outbox.offer([message_to(0, :stand_down)])
    expect sent_after(10s) == ["0-call-1"]
    Outbox.offer([message_to(0, :stand_down)])
    expect sent_after(1s) == ["0-stand_down-1"]
  })
}
