// What's kept of the past. None of it changes once it's written.
import server/private_rows { Private }
import server/store

pub type Ending = checked_out | last_out | by_manager

// A visit's owner is the person who made it. Unless they checked out, nobody knows when they left.
pub data Visit { arrived: Moment, left: Moment?, ending: Ending }

pub data VisitIndexes { person: store.Index<Text> }

pub VisitIndexes is store.Indexes<Text, Private<Visit>> {
  fn add_keys(edit self, _id: Text, visit: Private<Visit>) { @person.add(visit.owner) }
}
