// How a chore is worded on every screen.
import ../../src/chore { Details }
import ../../src/closing { ShownChore, ShownNote }
import ./wording { When }

pub view ChoreText(details: Details) {
  <span class="chore-text">
    <span>
      <span class="chore-title">{details.title}</span>
      if details.is_safety { <span class="badge danger">"Safety"</span> }
    </span>
    if not details.hint.is_blank() { <small class="muted">{details.hint}</small> }
  </span>
}

// Who did it or passed it on, and what they said.
pub view ChoreStory(chore: ShownChore) {
  <div class="chore-story">
    match chore.progress {
      :due => {}
      :passed_on(stamp) => <small class="warning">
        "Passed on by {stamp.name}, " <When at={stamp.at}/>
      </small>
      :done(stamp) => <small class="success">"Done by {stamp.name}, " <When at={stamp.at}/></small>
    }
    <Notes notes={chore.notes}/>
  </div>
}

pub view Notes(notes: List<ShownNote>) {
  for i, note in notes key i {
    <p class="note">"“{note.text}” " <small class="muted">{note.author}</small></p>
  }
}
