// Choosing a gauge, on a test's form or when it's corrected.
import ../../src/gauges { ShownGauge }

// The caller ties the select to its form, and `chosen_id` is what that holds now.
pub view GaugeField(offered: List<ShownGauge>, chosen_id: Str, ...select) {
  live chosen = offered.first_where(gauge => gauge.id == chosen_id)

  <div>
    <label>
      "Gauge"
      <select required ...>
        <option value="">"Choose a gauge"</option>
        for gauge in offered { <option value={gauge.id}>{option_label(gauge)}</option> }
      </select>
    </label>
  </div>
  if @chosen is some(gauge) and gauge.condition is :overdue | :unchecked {
    <p class="alert warning">"This gauge has no good check in the last year. Tell the office."</p>
  }
}

fn option_label(gauge: ShownGauge) -> Text {
  serial = gauge.details.serial
  if gauge.condition is :accurate | :due_soon {
    "{serial}"
  } else {
    "{serial} ({gauge.condition.label})"
  }
}
