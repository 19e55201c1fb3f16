// Who may have a name. The board and the reports tell people and areas apart by name, so a new one
// is refused if it reads as another's, if none of it can be seen, or if it has a hidden character
// that can reorder it. Whoever has a name may keep it.
//
// Among people, only those who have been let in or invited count. Someone who is waiting may choose
// any name, since a refusal would tell them who's a member, and it's checked as they're let in.
import calls
import server/backend { Tx }
import ./account { name_of }
import ./name_text
import ./roles
import ./state { State }

// This isn't `tx.role`, which is out of date if they were let in while their request was on its
// way.
pub fn has_been_let_in(tx: Tx, id: Str) -> Bool {
  tx.members.get(id) is some(person) and roles.is_member(person.role)
}

// For a name that's typed by a member, or by the manager who invites them.
pub fn check_for_member(db: State, tx: Tx, id: Str, name: Str) {
  refusal = refusal_among_members(db, tx, id, name) else return
  fail calls.invalid(wording(refusal, :member), field: "name")
}

// For the name that someone already has, as a manager gives them a role.
pub fn check_for_letting_in(db: State, tx: Tx, id: Str) {
  name = name_of(db, id)
  refusal = refusal_among_members(db, tx, id, name) else return
  advice = "Ask this person to change their name in their account, and then let them in."
  fail calls.invalid("{wording(refusal, :newcomer(name))} {advice}")
}

pub fn check_for_area(db: State, id: Str, name: Str) {
  if db.area(id)?.name == name { return }
  others = db.all_areas().filter(((other_id, _)) => other_id != id)
  refusal = refusal_beside(others.map(((_, other)) => Text(other.name)), name) else return
  fail calls.invalid(wording(refusal, :area), field: "name")
}

type Refusal = hidden_character | blank | taken(held_as: Text)

fn refusal_among_members(db: State, tx: Tx, id: Str, name: Str) -> Refusal? {
  if has_been_let_in(tx, id) and name_of(db, id) == name { return none }
  others = tx.members.list().items.filter(other => other.id != id and roles.is_member(other.role))
  refusal_beside(others.map(other => name_of(db, other.id)), name)
}

// This is the rule, for people and areas alike.
fn refusal_beside(others: [Text], name: Str) -> Refusal? {
  if name_text.can_be_reordered(name) { return :hidden_character }
  wanted = name_text.key(name)
  if wanted.is_empty() { return :blank }
  :taken(try others.first_where(other => name_text.key(other) == wanted))
}

type Named = member | newcomer(name: Text) | area

fn wording(refusal: Refusal, named: Named) -> Text {
  match (refusal, named) {
    (:hidden_character, :newcomer(_)) => "Their name has a hidden character."
    (:hidden_character, _) => "That name has a hidden character. Clear it, and type it afresh."
    (:blank, :newcomer(_)) => "Their name can't be seen."
    (:blank, _) => "Enter a name that can be seen."
    (:taken(_), :newcomer(name)) => "Someone else is already called “{name}”."
    (:taken(_), :member) => "Someone else has that name. Add a surname or an initial."
    (:taken(held_as), :area) => "There's already an area called “{held_as}”."
  }
}
