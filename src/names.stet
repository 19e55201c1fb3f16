// The board and the reports tell people apart by name, so two who have been let in or invited may
// not share one, and nor may two areas. Those who are waiting don't count, since a refusal would
// tell them who's a member.
import calls
import unicode
import server/backend { Tx }
import ./account { name_of }
import ./roles
import ./state { State }

// This isn't `tx.role`, which is out of date if they were let in while their request was on its
// way.
pub fn has_been_let_in(tx: Tx, id: Str) -> Bool {
  tx.members.get(id) is some(person) and roles.is_member(person.role)
}

pub type Refusal = hidden_character | blank | taken(by: Text)

// Why `id` can't be a member with this name. A member may keep the one that they have.
pub fn refusal_for(db: State, tx: Tx, id: Str, name: Str) -> Refusal? {
  if has_been_let_in(tx, id) and name_of(db, id) == name { return none }
  others = tx.members.list().items.filter(other => other.id != id and roles.is_member(other.role))
  refusal_beside(others.map(other => name_of(db, other.id)), name)
}

pub fn check_is_free(db: State, tx: Tx, id: Str, name: Str) {
  refuse(refusal_for(db, tx, id, name), _ => {
    "Someone else has that name. Add a surname or an initial."
  })
}

pub fn check_is_free_for_area(db: State, id: Str, name: Str) {
  if db.area(id)?.name == name { return }
  others = db.all_areas().filter(((other_id, _)) => other_id != id)
  refuse(refusal_beside(others.map(((_, other)) => Text(other.name)), name), held => {
    "There's already an area called “{held}”."
  })
}

fn refuse(refusal: Refusal?, say_taken: fn(Str) -> Text) {
  reason: Text = match refusal else return {
    :hidden_character => "That name has a hidden character. Clear it, and type it afresh."
    :blank => "Enter a name that can be seen."
    :taken(held) => say_taken(held)
  }

  fail calls.invalid(reason, field: "name")
}

fn refusal_beside(others: [Text], name: Str) -> Refusal? {
  if without_outer_marks(name).chars.any(can_reorder) { return :hidden_character }
  wanted = key(name)
  if wanted.is_empty() { return :blank }
  :taken(try others.first_where(other => key(other) == wanted))
}

// This ignores case, spacing and whatever has no shape of its own. Real names need some of those
// characters, such as the joiners in Persian and Sinhala.
fn key(name: Str) -> Text {
  parts = unicode.split_where(name, c => {
    c == ' ' or not unicode.is_printable(c) or unicode.is_default_ignorable(c) or is_placeholder(c)
  })

  unicode.name_key(parts.join(""))
}

// Ignoring these isn't enough, since they can change the order that a name's letters are shown in.
fn can_reorder(c: Char) -> Bool {
  sets_direction = is_direction_mark(c) or c is '\u{202a}'..='\u{202e}' | '\u{2066}'..='\u{2069}'
  ends_a_run = c is '\u{b}' | '\u{1c}'..='\u{1f}' | '\u{85}' | '\u{2029}'
  sets_direction or ends_a_run or is_placeholder(c)
}

// Unicode counts these as letters, symbols or accents, but they're drawn as blanks.
fn is_placeholder(c: Char) -> Bool {
  is_hangul_filler = c is '\u{115f}' | '\u{1160}' | '\u{3164}' | '\u{ffa0}'
  is_other_blank = c is '\u{2800}' | '\u{13441}' | '\u{13442}' | '\u{16fe4}' | '\u{1d159}'
  is_hangul_filler or is_other_blank or c is '\u{fffc}'
}

// A phone may put direction marks round a name. They move nothing at its end, or before a letter.
fn without_outer_marks(name: Str) -> Str {
  inner = unicode.trim_where(name, is_direction_mark)
  if inner.chars.next() is some(first) and unicode.is_letter(first) { return inner }
  unicode.split_suffix_where(name, is_direction_mark).0
}

fn is_direction_mark(c: Char) -> Bool { c is '\u{200e}' | '\u{200f}' | '\u{61c}' }
