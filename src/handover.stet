// How a revision reaches the run that has the folder. Only that run may change the callout, so
// --revise leaves a request there and waits for the answer. A running callout never waits for
// --revise, which could cost it a crew.
import io
import json { Json }
import ./plan { Plan }

pub data Request { id: Text, plan: Plan }
pub Request is Json

pub type Verdict = saved(lines: List<Text>, needs_resuming: Bool) | refused(reason: Text)
pub Verdict is Json

pub const no_run = "No run is going, so resume the callout."

data Answer is Json { id: Text, verdict: Verdict }

// How long a run has to answer. Its rounds are meant to be less than this far apart.
pub const patience = 1m

// Each --revise holds this lock for as long as it lasts.
fn lock_file(folder: Path) -> Path { "{folder}/handover.lock" }

fn request_file(folder: Path) -> Path { "{folder}/handover.request" }
fn taken_file(folder: Path) -> Path { "{folder}/handover.taken" }
fn answer_file(folder: Path) -> Path { "{folder}/handover.answer" }

// ## For --revise

// Waits for any other revision to end, and clears away what it left, which mustn't be taken after
// this one.
pub fn take_turn(folder: Path) -> io.Lock {
  turn = io.lock(lock_file(folder), patience * 2)
  io.remove(request_file(folder))
  io.remove(answer_file(folder), durable: false)
  turn
}

pub fn post(folder: Path, request: Request) {
  io.save_private(request_file(folder), json.encode(request))
}

// For when no run has the folder. Returns false if one had taken the request.
pub fn withdraw(folder: Path) -> Bool {
  was_waiting = io.exists(request_file(folder))
  io.remove(request_file(folder))
  was_waiting
}

pub fn answer_to(folder: Path, id: Str) -> Verdict? {
  source = io.read(answer_file(folder)) catch io.Error { reason: :missing, .. } { return none }
  given = json.decode<Answer>(source)
  if given.id == id { given.verdict } else { none }
}

// ## For a run

// Keeps revisions out until it's dropped. Returns none if one is still going after `wait`.
pub fn between_revisions(folder: Path, wait: Duration) -> io.Lock? {
  io.lock(lock_file(folder), wait, shared: true) catch io.Error { reason: :busy, .. } {
    return none
  }
}

// A request is taken only once, and is dropped if its --revise has ended.
pub fn take_request(folder: Path) -> Request? {
  if not io.exists(request_file(folder)) { return none }
  if between_revisions(folder, 0s) is some(_lock) {
    io.remove(request_file(folder), durable: false)
    return none
  }

  // It's moved before it's read, since the next revision may replace it at any time.
  io.rename(
    request_file(folder),
    taken_file(folder),
    durable: false,
  ) catch io.Error { reason: :missing, .. } {
    return none
  }

  source = io.read(taken_file(folder))
  io.remove(taken_file(folder), durable: false)
  json.decode_strict<Request>(source)
}

pub fn answer(folder: Path, id: Str, take verdict: Verdict) {
  io.save_private(answer_file(folder), json.encode(Answer { id, verdict }))
}
