// How a manager lists the areas and their closing chores.
import calls { Edit, Seen }
import server/backend { Staff, Tx }
import ./access
import ./area { Area, AreaName }
import ./chore { Chore, Details }
import ./names
import ./sample
import ./state { building_id, State }

pub data ChorePlan { key id: Text, details: Details }
pub data AreaPlan { key id: Text, name: AreaName, is_building: Bool, chores: List<ChorePlan> }

fn ChorePlan.new(chore: Chore) -> ChorePlan { ChorePlan { id: chore.id, details: chore.details } }

fn AreaPlan.new(id: Str, area: Area) -> AreaPlan {
  chores = area.chores.map(chore => ChorePlan(chore))
  AreaPlan { id, name: area.name, is_building: id == building_id, chores }
}

export query areas(manager: Staff, db: State) -> List<AreaPlan> {
  access.areas_to_set_up(db, manager).map(((id, area)) => AreaPlan(id, area))
}

export mutation load_sample(_manager: Staff, edit db: State, edit tx: Tx) {
  if db.areas.size() > 0 or not db.building.chores.is_empty() {
    fail calls.invalid("The sample is only for a workshop that has no areas or chores yet.")
  }

  for (name, chores) in sample.areas {
    listed = new_chores(edit tx, chores)
    db.areas.insert(tx.new_id(), Area { name, chores: listed })
  }

  db.building.chores = new_chores(edit tx, sample.building_chores)
}

fn new_chores(edit tx: Tx, wanted: [Details]) -> List<Chore> {
  claim every chore in result { chore.status is :due and chore.notes.is_empty() }

  wanted.map(details => Chore { id: tx.new_id(), details })
}

// ## Areas

export mutation add_area(_manager: Staff, edit db: State, edit tx: Tx, name: AreaName) -> Text {
  id = tx.new_id()
  names.check_for_area(db, id, name)
  db.areas.insert(id, Area { name })
  id
}

export mutation rename_area(
  manager: Staff,
  edit db: State,
  id: Text,
  name: Edit<AreaName>,
) -> AreaName {
  if id == building_id { fail calls.invalid("The whole building can't be renamed.") }
  var area = access.area_to_set_up(db, manager, id)
  area.name = name.over(area.name)
  names.check_for_area(db, id, area.name)
  db.put_area(id, area)
  area.name
}

export mutation remove_area(manager: Staff, edit db: State, seen: Seen<AreaPlan>) {
  id = seen.value.id
  if id == building_id { fail calls.invalid("The whole building can't be removed.") }
  area = access.area_to_set_up(db, manager, id)
  seen.check_unchanged(AreaPlan(id, area))
  if not area.users.is_empty() {
    fail calls.invalid("Someone is using “{area.name}”, so it can't be removed yet.")
  }

  db.areas.remove(id)
}

// ## Chores

// A new chore starts out due, since nobody has said that it's done.
export mutation add_chore(
  manager: Staff,
  edit db: State,
  edit tx: Tx,
  area_id: Text,
  details: Details,
) {
  var area = access.area_to_set_up(db, manager, area_id)
  area.chores.push(Chore { id: tx.new_id(), details })
  db.put_area(area_id, area)
}

export mutation edit_chore(
  manager: Staff,
  edit db: State,
  area_id: Text,
  id: Text,
  details: Edit<Details>,
) -> Details {
  var area = access.area_to_set_up(db, manager, area_id)
  position = area.position_of(id)
  edited = details.over(area.chores[position].details)
  area.chores[position].details = edited
  db.put_area(area_id, area)
  edited
}

// Puts a chore just ahead of `next_id`, or last.
export mutation move_chore(
  manager: Staff,
  edit db: State,
  area_id: Text,
  id: Text,
  next_id: Text?,
) {
  var area = access.area_to_set_up(db, manager, area_id)
  moved = area.chores.remove(area.position_of(id))
  position = if next_id is some(next) { area.position_of(next) } else { area.chores.size }
  area.chores.insert(position, moved)
  db.put_area(area_id, area)
}

export mutation remove_chore(manager: Staff, edit db: State, area_id: Text, seen: Seen<ChorePlan>) {
  var area = access.area_to_set_up(db, manager, area_id)
  removed = area.chores.remove(area.position_of(seen.value.id))
  seen.check_unchanged(ChorePlan(removed))
  db.put_area(area_id, area)
}
