// How a revision reaches the run that has the folder. Only that run may change the callout, so
// --revise leaves a request there and waits for the answer. A running callout never waits for
// --revise, which could cost it a crew.
import io
import json { Json }
import ./plan { Plan }

pub data Request { id: Text, plan: Plan }
pub Request is Json

pub type Verdict = saved(lines: List<Text>, needs_resuming: Bool) | refused(reason: Text)
pub Verdict is Json

pub const no_run = "No run is going, so resume the callout."

data Answer is Json { id: Text, verdict: Verdict }

// How long a run has to answer. Its rounds are meant to be less than this far apart.
pub const patience = 1m

// Each --revise holds this lock for as long as it lasts.
const lock_file = "handover.lock"

const request_file = "handover.request"
const taken_file = "handover.taken"
const answer_file = "handover.answer"

// The folder's files have people's phone numbers, so only their owner may read them.
pub const private_mode = 0o600

// The lock lasts until the file is dropped.
fn lock(folder: io.Folder, wait: Duration, shared: Bool) -> io.File {
  file = folder.open_to_write(lock_file, mode: private_mode, durable: false)
  file.lock(wait, shared)
  file
}

// ## For --revise

// Waits for any other revision to end, and clears away what it left, which mustn't be taken after
// this one.
pub fn take_turn(folder: io.Folder) -> io.File {
  turn = lock(folder, patience * 2, shared: false)
  folder.remove(request_file)
  folder.remove(answer_file, durable: false)
  turn
}

pub fn post(folder: io.Folder, request: Request) {
  folder.save(request_file, json.encode(request), mode: private_mode)
}

// For when no run has the folder. Returns false if one had taken the request.
pub fn withdraw(folder: io.Folder) -> Bool {
  was_waiting = folder.exists(request_file)
  folder.remove(request_file)
  was_waiting
}

pub fn answer_to(folder: io.Folder, id: Str) -> Verdict? {
  source = folder.read(answer_file) catch io.Error { reason: :missing, .. } { return none }
  given = json.decode<Answer>(source)
  if given.id == id { given.verdict } else { none }
}

// ## For a run

// Keeps revisions out until it's dropped. Returns none if one is still going after `wait`.
pub fn between_revisions(folder: io.Folder, wait: Duration) -> io.File? {
  lock(folder, wait, shared: true) catch io.Error { reason: :busy, .. } { return none }
}

// A request is taken only once, and is dropped if its --revise has ended.
pub fn take_request(folder: io.Folder) -> Request? {
  if not folder.exists(request_file) { return none }
  if between_revisions(folder, 0s) is some(_lock) {
    folder.remove(request_file, durable: false)
    return none
  }

  // It's moved before it's read, since the next revision may replace it at any time.
  folder.rename(request_file, taken_file, durable: false) catch io.Error { reason: :missing, .. } {
    return none
  }

  source = folder.read(taken_file)
  folder.remove(taken_file, durable: false)
  json.decode_strict<Request>(source)
}

pub fn answer(folder: io.Folder, id: Str, take verdict: Verdict) {
  folder.save(answer_file, json.encode(Answer { id, verdict }), mode: private_mode)
}
