// The rows in which the office sets a valve's parts.
import editing { Draft }
import icons { Icon }
import extra/sortable { Sortable }
import ../../share/readings { Parts, most_parts }

// `on.edit` hears each change that's made by hand. `children` are any more buttons.
pub view PartFields(edit parts: Draft<Parts>, on.edit, children: view()) {
  // A part has no id, so these keep each row's fields and focus with it when rows are moved.
  var row_ids = List.filled_by(most_parts, i => i)
  live rows = @row_ids[..@parts.size].map(id => id)

  fn move(from: Int, to: Int) {
    @parts.insert(to, @parts.remove(from))
    @row_ids.insert(to, @row_ids.remove(from))
    on.edit()
  }

  fn remove(at: Int) {
    _ = @parts.remove(at)
    @row_ids.push(@row_ids.remove(at))
    on.edit()
  }

  <fieldset class="part-fields" name="parts">
    <legend>"Parts, each with its minimum (psi)"</legend>
    <Sortable
      items={@rows}
      id={id => id}
      name={id => "part {(@row_ids.find(id) else 0) + 1}"}
      label="Parts"
      by_handle_only={true}
      on.move={move(value.from.index, value.to.index)}
    >
      view row(id) {
        at = @rows.find(id) else return
        <div class="part-row" on.input={on.edit()}>
          <div>
            <input
              aria-label="Name of part {at + 1}"
              value={edit @parts[at].name}
              required
              autocomplete="off"
            />
          </div>
          <div>
            <input
              aria-label="Minimum of part {at + 1}"
              inputmode="decimal"
              value={edit @parts[at].minimum}
              required
            />
          </div>
          <button
            type="button"
            class="ghost icon"
            aria-label="Remove part {at + 1}"
            disabled={@parts.size == 1}
            on.click={remove(at)}
          >
            <Icon name={icons.x}/>
          </button>
        </div>
      }
    </Sortable>
    <div class="row">
      <button
        type="button"
        disabled={@parts.size == most_parts}
        on.click={
          _ = @parts.add()
          on.edit()
        }
      >
        "Add a part"
      </button>
      children()
    </div>
  </fieldset>
}
