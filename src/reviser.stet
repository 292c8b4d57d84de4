// What --revise does: it gets a new plan into the saved callout, by itself or through the run that
// has the folder.
import io
import json
import tasks
import uuid
import ./folder { Folder }
import ./handover { Request, Verdict }
import ./plan { Plan }
import ./revision

// The revision wasn't saved, or it can't be known whether it was.
pub data Unconfirmed { reason: Text }

const no_callout = "that folder has no callout to revise"

pub fn revise(path: Path, wanted: Plan) -> Verdict {
  deliver(path, wanted) catch e {
    fail match e {
      Unconfirmed(failure) => failure
      io.Error(failure) => Unconfirmed { reason: "{failure}" }
      folder.Displaced(failure) => Unconfirmed { reason: "{failure}" }
      json.Error(failure) => Unconfirmed { reason: "the run's answer can't be read: {failure}" }
    }
  }
}

fn deliver(path: Path, wanted: Plan) -> Verdict {
  if io.stat(path)?.kind is not some(:folder) { return :refused(no_callout) }
  files = io.Folder.open_to_edit(path)
  _turn = handover.take_turn(files)
  lock = folder.try_lock(files) else return hand_over(path, files, wanted)
  save_alone(Folder.new(path, files, lock), wanted)
}

fn hand_over(path: Path, take files: io.Folder, wanted: Plan) -> Verdict {
  id = "{uuid.v4(Random.bytes(16))}"
  handover.post(files, Request { id, plan: wanted })
  deadline = Clock.monotonic() + handover.patience
  loop {
    if folder.try_lock(files) is some(lock) {
      return take_over(Folder.new(path, files, lock), id, wanted)
    }

    if handover.answer_to(files, id) is some(verdict) { return verdict }
    if Clock.monotonic() > deadline or tasks.sleep(100ms) is not :woke {
      fail Unconfirmed { reason: "the run that's using that folder hasn't answered" }
    }
  }
}

// The run has ended since the request was posted.
fn take_over(take store: Folder, id: Str, wanted: Plan) -> Verdict {
  match handover.answer_to(store.files, id) {
    some(:saved(lines, _)) => :saved(lines, needs_resuming: true)
    some(refusal) => refusal
    none => {
      if not handover.withdraw(store.files) {
        fail Unconfirmed { reason: "the run ended as it took the revision" }
      }

      save_alone(store, wanted)
    }
  }
}

fn save_alone(take store: Folder, wanted: Plan) -> Verdict {
  // It only says that it's saved once the revised callout has been written, and a refusal writes
  // nothing.
  claim if succeeds and result is :saved(_, _) {
    last Folder.keep(_, kept) returned _
      and any revision.apply returned revised { identical(kept, revised.state) }
  }

  claim if succeeds and result is :refused(_) { Folder.keep never called }

  saved = store.load() catch e {
    match e {
      io.Error(failure) => fail failure
      else => return :refused("can't read the callout: {e}")
    }
  }

  was = saved else return :refused(no_callout)
  revised = revision.apply(was, wanted, Clock.now()) catch e { return :refused(e.reason) }
  store.keep(revised.state)
  :saved(revised.lines, needs_resuming: true)
}
