// What one responder has been asked, and what they've answered.

pub type Reply = yes | no | unanswered

// Where their latest yes or no leaves them. `withdrew` is a no after a yes.
pub type Answer = silent | accepted | declined | withdrew

pub data Contact { answer: Answer = :silent }

pub fn Contact.has_ever_accepted(self) -> Bool { @answer is :accepted | :withdrew }

pub fn Contact.hear(edit self, reply: Reply) {
  // A yes is never forgotten, whatever follows it.
  claim @has_ever_accepted() == (reply is :yes or (old self).has_ever_accepted())
  claim if reply is :no { @answer is not :accepted }

  match reply {
    :yes => @answer = :accepted
    :no => @answer = if @has_ever_accepted() { :withdrew } else { :declined }
    :unanswered => {}
  }
}
