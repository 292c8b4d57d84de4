// The folder in which a callout is saved, so that it can be resumed.
import file_details
import io
import json
import ./callout { Callout }
import ./handover

const callout_file = "callout.json"

pub type Folder {
  path: Path,
  // This stays the same folder, whatever `path` comes to name.
  pub readonly files: io.Folder,
  _lock: io.Lock,
  // What the file held when this run last read or wrote it.
  last_seen: List<u8>? = none,
  // What this run last saved. It starts as none even when resuming, since a run that was killed may
  // have left a file that a power cut could still undo.
  saved: Callout? = none,
}

pub data InUse {}

InUse is Shown {
  fn text(self) -> Text { "another run is using that folder" }
}

pub type Displaced = folder | file

pub Displaced is Shown {
  fn text(self) -> Text {
    match self {
      :folder => "the state folder has been moved, removed or replaced"
      :file => "something else has changed {callout_file} in the state folder"
    }
  }
}

// Two runs on one callout could dispatch different crews, so only one may have the folder.
pub fn open(path: Path) -> Folder {
  io.make_private_folders(path)
  files = io.Folder.open_to_edit(path)
  if try_lock(files) is some(lock) { return Folder.new(path, files, lock) }

  // It may only be a revision that has it, for a moment.
  _turn = handover.between_revisions(files, handover.patience) else fail InUse {}
  lock = try_lock(files) else fail InUse {}
  Folder.new(path, files, lock)
}

// Returns none if it's in use.
pub fn try_lock(files: io.Folder) -> io.Lock? {
  files.lock(0s) catch io.Error { reason: :busy, .. } { return none }
}

// `files` was opened as `path`, and `lock` is its lock.
pub fn Folder.new(path: Path, take files: io.Folder, take lock: io.Lock) -> Folder {
  Folder { path, files, _lock: lock }
}

// Whether the name that it was opened by still leads to it.
pub fn Folder.is_in_place(self) -> Bool {
  io.stat(@path) is some(named) and @files.stat() is some(own) and named.is_same_file(own)
}

fn Folder.contents(self) -> List<u8>? {
  @files.read(callout_file) catch io.Error { reason: :missing, .. } { return none }
}

pub fn Folder.load(edit self) -> Callout? {
  // A callout that can't be read isn't taken for a new one, which would call everyone afresh.
  claim if succeeds and result is none { io.Folder.read failed io.Error { reason: :missing, .. } }

  @last_seen = @contents()
  state = json.decode_saved<Callout>(try @last_seen)
  state.plan.check_pilots()
  state
}

pub fn Folder.keep(edit self, state: Callout) {
  // The whole state is written, unless it's just what this run last wrote.
  claim if succeeds { @saved == state } else { @saved == old @saved }
  claim if succeeds and old @saved != state {
    any io.Folder.save(data: written) returned _ { written == json.encode(state).bytes }
  }

  // It's only written if the folder has kept its name, and nothing else has been saved there.
  claim before io.Folder.save(_, _, _, _, _) {
    last Folder.is_in_place returned true
      and last Folder.contents returned found
      and (found is none or found == old @last_seen)
  }

  if @saved == state { return }
  encoded = json.encode(state).into_bytes()
  if not @is_in_place() { fail Displaced.folder }
  if @contents() is some(found) and found != @last_seen { fail Displaced.file }

  // A save keeps the old file's mode, which a restored copy may have lost. A disk that has no modes
  // mustn't stop the callout.
  if @saved is none and @last_seen is not none {
    file_details.set_metadata(@files, callout_file, mode: handover.private_mode) catch _ {}
  }

  @files.save(callout_file, encoded, mode: handover.private_mode)
  @last_seen = encoded
  @saved = state
}
