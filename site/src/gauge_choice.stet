// Choosing a gauge, on a test's form or when it's corrected.
import ../../src/gauges { ShownGauge }

// These go in a <select>.
pub view GaugeOptions(offered: List<ShownGauge>) {
  <option value="">"Choose a gauge"</option>
  for gauge in offered { <option value={gauge.id}>{option_label(gauge)}</option> }
}

pub view GaugeWarning(chosen: ShownGauge?) {
  if chosen is some(gauge) and gauge.condition is :overdue | :unchecked {
    <p class="alert warning">"This gauge has no good check in the last year. Tell the office."</p>
  }
}

fn option_label(gauge: ShownGauge) -> Text {
  serial = gauge.details.serial
  if gauge.condition is :accurate | :due_soon {
    "{serial}"
  } else {
    "{serial} ({gauge.condition.label})"
  }
}
