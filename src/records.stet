// What's kept of the past. None of it changes once it's written.
import time
import server/private_rows { Private }
import server/store
import ./chore { Chore, Mark }

pub type Ending = checked_out | last_out | by_manager | forgot | said_gone | taken_off

// A visit's owner is the person who made it. Unless they checked out, nobody knows when they left.
pub data Visit { arrived: Moment, left: Moment?, ending: Ending, taken_off_by: Text? = none }

pub data VisitIndexes { person: store.Index<Text> }

pub VisitIndexes is store.Indexes<Text, Private<Visit>> {
  fn add_keys(edit self, _id: Text, visit: Private<Visit>) { @person.add(visit.owner) }
}

// Someone who said that they'd gone, or was taken off, and the areas that they had marked.
pub data Departure { gone: Mark, taken_off_by: Text?, areas: List<Text> }

// How the workshop was left at the end of a day. People are named by their account ids.
pub data Night {
  date: time.Date,
  last_out: Mark?,
  forgotten: List<Text>,
  still_working: List<Text>,
  areas: List<AreaOvernight>,
  departures: List<Departure> = [],
}

// `chores` has those that were undone, and those that were done that day.
pub data AreaOvernight {
  name: Text,
  last_users: List<Text>,
  chores: List<Chore>,
  is_in_use: Bool = false,
}

// How a chore stood at the end of a day. A report lists these apart.
pub type Outcome =
  | done
  | left    // It was undone, and nobody was there to do it.
  | in_use  // It was undone, but whoever was still using its area may have done it later.

fn AreaOvernight.outcome_of(self, chore: Chore) -> Outcome {
  if chore.is_done() { :done } else if @is_in_use { :in_use } else { :left }
}

pub fn AreaOvernight.chores_with(self, outcome: Outcome) -> List<Chore> {
  @chores.filter(chore => @outcome_of(chore) == outcome)
}

pub fn Night.chores_with(self, outcome: Outcome) -> List<Chore> {
  @areas.flat_map(area => area.chores_with(outcome))
}

pub fn Night.undone(self) -> List<Chore> {
  @areas.flat_map(area => area.chores.filter(chore => area.outcome_of(chore) is not :done))
}

// The owner of every Night.
pub const managers = "managers"
