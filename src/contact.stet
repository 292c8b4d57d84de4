// What one responder has been asked, and what they've answered. It starts afresh when they're
// recalled, which is to be called again after a stand-down.

pub type Reply = yes | no | unanswered

// Where their latest yes or no leaves them. `withdrew` is a no after a yes.
pub type Answer = silent | accepted | declined | withdrew

pub data Contact {
  answer: Answer = :silent,
  last_call: Call? = none,
  // When the gateway confirmed their assignment or stand-down.
  told_at: Moment? = none,
  standing: Standing = :listed,
  recalls: Size = 0,
}

// Where the latest revision leaves them. Someone who's `recallable` was stood down before it.
pub type Standing = listed | left_out | recallable

// A call is `placing` until the gateway confirms it. `at` is when it was queued, and then when it
// was known to have gone out, which may be much later.
pub data Call { number: CallNumber, at: Moment, progress: Progress }
pub type Progress = placing | ringing | ended
pub type CallNumber = Int where 1 <= it <= max_calls

// How long the search counts on an answer to a call.
pub const answer_wait = 2m
const redial_after = 5m
const max_calls = 3

pub fn Contact.has_ever_accepted(self) -> Bool { @answer is :accepted | :withdrew }

pub fn Contact.hear(edit self, reply: Reply, now: Moment) {
  // A yes is never forgotten, whatever follows it.
  claim @has_ever_accepted() == (reply is :yes or (old self).has_ever_accepted())

  // Their latest yes or no counts.
  claim if reply is :yes { @answer is :accepted }
  claim if reply is :no { @answer is not :accepted }
  claim if reply is :unanswered { @answer == old @answer }

  match reply {
    :yes => @answer = :accepted
    :no => @answer = if @has_ever_accepted() { :withdrew } else { :declined }
    :unanswered => if edit @last_call is some(call) {
      // The gateway's confirmation may have been lost.
      if call.progress is :placing { call.at = now }
      call.progress = :ended
    }
  }
}

pub fn Contact.is_expected_to_answer(self, now: Moment) -> Bool {
  @answer is :silent
    and @last_call is some(call)
    and call.progress is not :ended
    and now < call.at + answer_wait
}

// The number of the call that they could be given now, if any.
pub fn Contact.next_call(self, now: Moment) -> CallNumber? {
  claim if result is some(number) and @last_call is some(call) and number != call.number {
    now >= call.at + 5m
  }

  if @answer is not :silent or @is_expected_to_answer(now) { return none }
  call = @last_call else return 1

  // A call that was never confirmed keeps its number, so that an outage doesn't use up their calls,
  // and the gateway can tell if it's a repeat.
  if call.progress is :placing { return call.number }
  if now < call.at + redial_after { none } else { CallNumber.of(call.number + 1) }
}

pub fn Contact.start_call(edit self, now: Moment) {
  number = @next_call(now) else panic("the search only picks people who can be called")
  @last_call = Call { number, at: now, progress: :placing }
}

// The gateway's word on a call can come after the call has ended, or after the next has begun.
pub fn Contact.note_call(edit self, number: Int, progress: Progress, at: Moment) {
  if edit @last_call is some(call) and call.number == number {
    call.at = max(call.at, at)
    if call.progress is :placing { call.progress = progress }
  }
}
