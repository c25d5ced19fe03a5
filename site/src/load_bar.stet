// One person's week, drawn as a bar. Ink is signed work, and pencil is what may be added to it.
import ../../src/workload { PersonLoad, WeekLoad }
import ./week_parts { short_date }

// The hours at the top of a chart. One wild proposal is cut off, so that it doesn't flatten the
// rest.
pub fn scale_of(people: [PersonLoad]) -> Int {
  weeks = people.flat_map(person => person.weeks)
  (available, worst) =
    (weeks.map(it => it.available).max() else 0, weeks.map(it => it.worst).max() else 0)
  max(available, min(worst, max(available * 2, 40)))
}

pub fn excess(load: WeekLoad) -> Int { max(0, load.worst - load.available) }

pub fn in_words(load: WeekLoad) -> Text {
  "Week of {short_date(load.week)}: {load.certain} h certain, {load.worst} h at worst, {load.available} h available"
}

pub view LoadBar(load: WeekLoad, scale: Int) {
  WeekLoad { available, certain, worst, .. } = load

  <span class="load" class.over={worst > available}>
    <span class="bar">
      <Layer class="available" from={0} to={available} scale={scale}/>
      <Layer class="certain" from={0} to={min(certain, available)} scale={scale}/>
      <Layer class="possible" from={certain} to={min(worst, available)} scale={scale}/>
      <Layer class="overbooked" from={available} to={certain} scale={scale}/>
      <Layer class="excess" from={max(certain, available)} to={worst} scale={scale}/>
    </span>
    <span class="figures">
      if worst == 0 {
        if available == 0 { "off" } else { "·" }
      } else {
        <b>"{certain}"</b>
        if worst > certain { "–" <span class="worst">"{worst}"</span> }
      }
    </span>
  </span>
}

view Layer(from: Int, to: Int, scale: Int, ...span) {
  top = min(to, scale)
  if top > from {
    <span
      style.bottom="{percent(from, scale)}%"
      style.height="{percent(top, scale) - percent(from, scale)}%"
      ...
    ></span>
  }
}

fn percent(hours: Int, scale: Int) -> Int { hours * 100 / max(scale, 1) }

pub view Legend() {
  <ul class="legend">
    <li><span class="swatch certain"></span>"Certain"</li>
    <li><span class="swatch possible"></span>"Possible"</li>
    <li><span class="swatch excess"></span>"Over their hours"</li>
    <li><span class="swatch available"></span>"Weekly hours"</li>
  </ul>
}
