// The folder in which a callout is saved, so that it can be resumed.
import io
import json
import ./callout { Callout }
import ./handover

pub type Folder {
  pub readonly path: Path,
  _lock: io.Lock,
  // What this run last saved. It starts as none even when resuming, since a run that was killed may
  // have left a file that a power cut could still undo.
  saved: Callout? = none,
}

pub data InUse {}

InUse is Shown {
  fn text(self) -> Text { "another run is using that folder" }
}

// Two runs on one callout could dispatch different crews, so only one may have the folder.
pub fn open(path: Path) -> Folder {
  io.make_private_folders(path)
  if try_open(path) is some(store) { return store }

  // It may only be a revision that has it, for a moment.
  _lock = handover.between_revisions(path, handover.patience) else fail InUse {}
  try_open(path) else fail InUse {}
}

// Returns none if it's in use.
pub fn try_open(path: Path) -> Folder? {
  lock = io.lock("{path}/", 0s) catch io.Error { reason: :busy, .. } { return none }
  Folder { path, _lock: lock }
}

fn Folder.file(self) -> Path { "{@path}/callout.json" }

pub fn Folder.load(self) -> Callout? {
  // A callout that can't be read isn't taken for a new one, which would call everyone afresh.
  claim if succeeds and result is none { io.read failed io.Error { reason: :missing, .. } }

  source = io.read(@file()) catch io.Error { reason: :missing, .. } { return none }
  state = json.decode_saved<Callout>(source)
  state.plan.check_pilots()
  state
}

pub fn Folder.keep(edit self, state: Callout) {
  // The whole state is written, unless it's just what this run last wrote.
  claim if succeeds { @saved == state } else { @saved == old @saved }
  claim if succeeds and old @saved != state {
    any io.save_private(_, written) returned _ { written == json.encode(state).bytes }
  }

  if @saved == state { return }
  io.save_private(@file(), json.encode(state))
  @saved = state
}
