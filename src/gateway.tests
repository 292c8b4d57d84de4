fn gateway() -> Gateway {
  Gateway.new(web.Client { site: web.site("https://phone.example") }, "c1")
}

fn outcome_of(status: u16) -> Outcome {
  with Http = web.FakeHttp { replies: [web.reply(status)] } {
    gateway().send(Message { person: 4, kind: :call, to: "+4", text: "Hello" })
  }
}

test "a message has a key, so that it's safe to repeat" {
  var http = web.FakeHttp { replies: [web.reply(202)] }
  with Http = edit http {
    expect gateway().send(Message { person: 4, kind: :call, number: 2, to: "+4", text: "Hello" })
      is :sent
  }

  expect http.sent[0].header("idempotency-key") == "c1-4-call-2"
}

test "only a fault in the message itself is final" {
  expect outcome_of(each(400, 422)) is :refused(_)
  expect outcome_of(each(302, 401, 404, 429, 500, 503)) is :failed(_)
}

test "a message that failed may have gone out, unless the gateway turned it away" {
  expect not outcome_of(each(401, 422, 429, 503)).may_have_gone()
  expect outcome_of(each(202, 500, 502, 504)).may_have_gone()
}

test "replies are put in order, and old or odd ones do no harm" {
  page = """
    \{"replies": [
      \{"number": 4, "from": "+1", "reply": "no"},
      \{"number": 2, "from": "+1", "reply": "yes"},
      \{"number": 3, "from": null}]}
    """
  with Http = web.FakeHttp { replies: [web.reply(200, page), web.reply(200, "\{}")] } {
    expect gateway().replies(2)
      == [Heard { number: 3, from: "", reply: "" }, Heard { number: 4, from: "+1", reply: "no" }]
    expect gateway().replies(4) fails Unreadable { .. }
  }
}

test "a reply that isn't UTF-8 doesn't block those after it" {
  page = concat([
    `{"replies": [{"number": 1, "from": "+1", "reply": "s`,
    [0xED],
    `"},`,
    `{"number": 2, "from": "+2", "reply": "yes"}]}`,
  ])
  expect parse_replies(page).map(heard => heard.reply) == ["s\u{FFFD}", "yes"]
}
