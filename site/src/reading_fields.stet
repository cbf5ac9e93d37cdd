// A field for each of a valve's parts, in the form that records a test.
import fnv
import ../../share/pressure { Pressure }
import ../../share/readings { Part }
import ./layout { Field }

// The scale of an ordinary test gauge ends here.
const highest_likely_reading: Pressure = 15

// The office may change `parts` at any time. A row is known by its part's name, and stays if that
// part goes, so what was typed is neither lost nor moved.
pub view ReadingFields(parts: List<Part>) {
  var seen = parts
  live rows = parts + @seen.filter(earlier => not parts.any(it => it.is_named(earlier.name)))

  task remember_parts {
    restart on parts

    for part in parts {
      if not @seen.any(it => it.is_named(part.name)) { @seen.push(part) }
    }
  }

  for at, part in @rows key part.name_key() {
    <ReadingField part={part} has_gone={at >= parts.size} is_first={part.is_named(@seen[0].name)}/>
  }
}

view ReadingField(part: Part, has_gone: Bool, is_first: Bool) {
  var psi: Pressure? = none

  // After a reload, typing only goes back to a field with the same name, so that can't be by place.
  row = Int(fnv.hash_64(part.name_key().bytes) >> 14)

  if not has_gone {
    <div class="reading-field">
      <input type="hidden" name="typed[{row}].part" value={part.name}/>
      <Field
        label="{part.name} (psi)"
        name="typed[{row}].psi"
        inputmode="decimal"
        autocomplete="off"
        value={edit @psi}
        autofocus={is_first}
      />
      <ReadingHint reading={@psi} minimum={part.minimum}/>
    </div>
  } else if @psi is some(typed) {
    <p class="alert warning" role="status">
      "The office has removed {part.name}, so its reading of {typed} won't be saved."
    </p>
  }
}

// Says what a reading would mean, as it's typed.
view ReadingHint(reading: Pressure?, minimum: Pressure) {
  <div class="hint" role="status">
    if reading is some(psi) {
      margin = pressure.margin(psi, minimum)
      if psi > highest_likely_reading {
        <p class="alert warning">
          "That's more than most gauges can show. Check the decimal point."
        </p>
      } else if pressure.passes(psi, minimum) {
        <p class="alert success">"Passes, with a margin of {margin} psi."</p>
      } else {
        <p class="alert danger">"Fails, {margin.abs()} psi below the minimum."</p>
      }
    } else {
      <p class="alert">"This part passes at {minimum} psi or more."</p>
    }
  </div>
}
