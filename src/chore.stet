// A closing chore, and how far it has got.

// A form shows the message that follows each `where`.
pub type Title = Text
  where not it.is_blank() and it.char_count() <= 80, "Say what to do, in up to 80 characters."

pub type Remark = Text where it.char_count() <= 200, "Keep it to 200 characters."

// What the manager wrote.
pub data Details { title: Title, hint: Remark = "", is_safety: Bool = false }

// Who did something, by their account's id, and when.
pub data Mark { by: Text, at: Moment }

pub type Status = due | passed_on(Mark) | done(Mark)

// What someone said as they passed a chore on.
pub data Note { mark: Mark, text: Remark }

pub data Chore { id: Text, details: Details, status: Status = :due, notes: List<Note> = [] }

pub fn Chore.is_done(self) -> Bool { @status is :done(_) }

// The chore as someone who enters its area finds it. If it was never done, its notes may say why,
// so they stay.
pub fn Chore.due_again(self) -> Chore {
  Chore { ..self, status: :due, notes: if @is_done() { [] } else { @notes } }
}

// Each person has at most one note on a chore. A blank one leaves their earlier note alone.
pub fn Chore.pass_on(edit self, mark: Mark, text: Remark) {
  @status = :passed_on(mark)
  if text.is_blank() { return }
  @notes.retain(note => note.mark.by != mark.by)
  @notes.push(Note { mark, text })
}
