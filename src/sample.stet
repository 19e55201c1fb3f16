// A typical workshop, which a manager can load and then edit to match their own.
import ./area { AreaName }
import ./chore { Details, Remark, Title }

fn safety(title: Title, hint: Remark = "") -> Details { Details { title, hint, is_safety: true } }
fn tidying(title: Title, hint: Remark = "") -> Details { Details { title, hint } }

pub const areas: List<(AreaName, List<Details>)> = [
  (
    "Wood shop",
    [
      tidying("Sweep up the sawdust"),
      safety("Switch off the dust extractor", "It's the red isolator behind the table saw."),
      safety("Put oily rags in the metal bin"),
      tidying("Shut the windows"),
    ],
  ),
  (
    "Metal shop",
    [
      safety("Close the welding gas", "Both cylinders, at the bottle."),
      safety("Switch off the compressor", "Then open the drain valve for a few seconds."),
      tidying("Brush down the lathe"),
    ],
  ),
  (
    "Laser room",
    [tidying("Empty the offcut tray"), safety("Switch off the laser and its chiller")],
  ),
  (
    "Electronics bench",
    [safety("Unplug the soldering irons"), safety("Take batteries off charge")],
  ),
  ("Pottery", [tidying("Cover the clay bins"), tidying("Wipe down the wheels")]),
  ("Kitchen", [tidying("Start the dishwasher"), safety("Switch off the coffee machine")]),
]

pub const building_chores: List<Details> = [
  tidying("Turn the heating down"),
  tidying("Switch off the lights"),
  safety("Bolt the loading door"),
  safety("Set the alarm and lock up", "Pull the front door until it clicks."),
]
