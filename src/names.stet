// The board and the reports tell people apart by name, so two who have been let in or invited may
// not share one. Those who are waiting don't count, since a refusal would tell them who's a member.
import calls
import unicode
import server/backend { Tx }
import ./account { name_of }
import ./roles
import ./state { State }

// This isn't `tx.role`, which is out of date if they were let in while their request was on its
// way.
pub fn has_been_let_in(tx: Tx, id: Str) -> Bool {
  tx.members.get(id) is some(person) and roles.is_member(person.role)
}

// Whether `id`, as a member with this name, would clash with someone that they don't already.
pub fn would_clash(db: State, tx: Tx, id: Str, name: Str) -> Bool {
  wanted = key(name)
  if has_been_let_in(tx, id) and key(name_of(db, id)) == wanted { return false }
  tx.members.list().items
    .any(other => roles.is_member(other.role) and key(name_of(db, other.id)) == wanted)
}

pub fn check_is_free(db: State, tx: Tx, id: Str, name: Str) {
  if would_clash(db, tx, id, name) {
    fail calls.invalid("Someone else has that name. Add a surname or an initial.", field: "name")
  }
}

// This ignores case and every kind of space, including the characters that can't be seen.
fn key(name: Str) -> Text {
  parts = unicode.split_where(name, c => c.is_space() or unicode.is_default_ignorable(c))
  unicode.name_key(parts.join(""))
}
