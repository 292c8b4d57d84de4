// The phone gateway's HTTP interface, which README.md describes.
import error
import json { Json }
import printf
import web
import ./messages { Message }

pub type Gateway { api: web.Client, callout_id: Text }

pub fn client_from_env() -> web.Client {
  web.Client { ..web.from_env(url: "CALLOUT_URL", bearer: "CALLOUT_TOKEN"), timeout: 10s }
}

pub fn Gateway.new(take api: web.Client, callout_id: Str) -> Gateway { Gateway { api, callout_id } }

// A message that's `refused` is at fault itself, as with a bad number, so it's no use repeating.
// One that `failed` is tried again.
pub type Outcome = sent | refused(Text) | failed(Failure)

pub data Failure { reason: Text, may_have_gone: Bool }

pub fn Outcome.may_have_gone(self) -> Bool {
  match self {
    :sent => true
    :refused(_) => false
    :failed(failure) => failure.may_have_gone
  }
}

data Body is Json { kind: messages.Kind, to: Text, text: Text }

pub fn Gateway.send(self, message: Message) -> Outcome {
  // `request` fails unless the gateway answers with a 2xx status.
  claim (result is :sent) == (web.Client.request returned _)

  body = json.encode(Body { kind: message.kind, to: message.to, text: message.text })
  key = "{@callout_id}-{message.key()}"
  request = web.Request { method: "POST", headers: [("idempotency-key", key)], body: :json(body) }
  _ = @api.request("/callouts/{@callout_id}/messages", request) catch e {
    reason = reason_for(e)
    if e.code == "400" or e.code == "422" { return :refused(reason) }

    // The client doesn't assume what a 503 means, but README.md does.
    was_turned_away = e.had_no_effect() or e.code == "503"
    return :failed(Failure { reason, may_have_gone: not was_turned_away })
  }

  :sent
}

// `from` and `reply` are read loosely, so that one odd reply can't block all those after it.
pub data Heard { number: Int, from: Text, reply: Text }

pub data Unreadable { reason: Text }

// Returns the replies whose numbers are above `after`, oldest first.
pub fn Gateway.replies(self, after: Int) -> List<Heard> {
  heard = parse_replies(
    @api.get("/callouts/{@callout_id}/replies?after={after}").full_body()
  ) catch e {
    fail Unreadable {
      reason: match e {
        error.Error(failure) => reason_for(failure)
        json.Error(failure) => "{failure}"
      },
    }
  }

  heard.filter(each => each.number > after).sorted_by(each => each.number)
}

fn parse_replies(body: [u8]) -> List<Heard> {
  page = json.parse(body.utf8_lossy())
  page.at("replies").list(entry => Heard {
    number: entry.at("number").int(min: 1),
    from: printf.replace_control_chars(entry.at("from").as_text() else ""),
    reply: entry.at("reply").as_text() else "",
  })
}

fn reason_for(failure: error.Error) -> Text {
  printf.replace_control_chars(failure.operator_message())
}
