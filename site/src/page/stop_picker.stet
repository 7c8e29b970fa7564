// A list of stops to pick from, grouped by neighborhood.
import ../rules/city { Neighborhood, Stop }

pub view StopPicker(label: Str, except: [Stop], chosen: Stop?, on.pick: Stop) {
  <select
    aria-label={label}
    value={chosen?.name else ""}
    on.change={if Stop.from_name(value) is some(stop) { on.pick(stop) }}
  >
    if chosen is none { <option value="">{label}</option> }
    for neighborhood in Neighborhood.all {
      <optgroup label={neighborhood.title}>
        for stop in neighborhood.stops().filter(it => not except.has(it)) {
          <option value={stop.name}>{stop.title}</option>
        }
      </optgroup>
    }
  </select>
}
