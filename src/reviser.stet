// What --revise does: it gets a new plan into the saved callout.
import io
import json
import ./folder { Folder }
import ./plan { Plan }
import ./revision

pub type Verdict = saved(lines: List<Text>) | refused(reason: Text)

// The revision wasn't saved, or it can't be known whether it was.
pub data Unconfirmed { reason: Text }

const no_run = "No run is going, so resume the callout."
const no_callout = "that folder has no callout to revise"

pub fn revise(path: Path, wanted: Plan) -> Verdict {
  deliver(path, wanted) catch io.Error(e) { fail Unconfirmed { reason: "{e}" } }
}

fn deliver(path: Path, wanted: Plan) -> Verdict {
  if io.stat(path)?.kind is not some(:folder) { return :refused(no_callout) }
  store = folder.try_open(path) else fail Unconfirmed { reason: "a run is using that folder" }
  save_alone(store, wanted)
}

fn save_alone(take store: Folder, wanted: Plan) -> Verdict {
  saved = store.load() catch json.Error(e) { return :refused("can't read the callout: {e}") }
  was = saved else return :refused(no_callout)
  revised = revision.apply(was, wanted, Clock.now()) catch e { return :refused(e.reason) }
  store.keep(revised.state)
  :saved(revised.lines + [no_run])
}
