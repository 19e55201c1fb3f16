// How a chore is worded on every screen.
import ../../src/chore { Details }

pub view ChoreText(details: Details) {
  <span class="chore-text">
    <span>
      <span class="chore-title">{details.title}</span>
      if details.is_safety { <span class="badge danger">"Safety"</span> }
    </span>
    if not details.hint.is_blank() { <small class="muted">{details.hint}</small> }
  </span>
}
