// The workshop as seen from the street at dusk, with a window for each area.
import ../../src/board { AreaCard }

pub table Light | label: Str {
  in_use        | "In use"
  left_open     | "Not closed"
  closed        | "Closed"
}

pub fn light(area: AreaCard) -> Light {
  if not area.users.is_empty() {
    :in_use
  } else if area.chores_left > 0 {
    :left_open
  } else {
    :closed
  }
}

const bay_width = 60

// Screen readers skip it, since the board says all the same things in words.
pub view Facade(windows: List<Light>, door: Light) {
  live bays = windows.size + 1

  <svg
    class="facade"
    viewBox="0 0 {@bays * bay_width} 120"
    preserveAspectRatio="xMidYMax meet"
    aria-hidden="true"
  >
    <path class="wall" d="M0 120V40H{@bays * bay_width}V120Z"/>
    for bay in 0..@bays key bay {
      <path class="wall" d="M{bay * bay_width} 41V8l{bay_width} 32v1Z"/>
    }
    for bay, window in windows key bay {
      left = bay * bay_width + 11
      <rect class="pane light-{window.name}" x={left} y="56" width="38" height="40" rx="2"/>
      <path class="bars" d="M{left + 19} 56v40M{left} 69h38M{left} 83h38"/>
    }
    door_left = windows.size * bay_width + 15
    <rect class="pane door light-{door.name}" x={door_left} y="62" width="30" height="60" rx="2"/>
    <circle class="wall" cx={door_left + 23} cy="93" r="2"/>
  </svg>
}
