// A dot for each reexamined test, by its date and its margin, over a band as tall as the error.
import locale
import time
import ../../share/pressure { Pressure, Psi }
import ../../src/valve_tests { ListedTest }
import ./pieces { signed }

// The chart shows margins from one error below the minimum to this many above. A test that's
// further off is drawn at the edge, so that it doesn't squash the close ones.
const errors_above = 4

// How far down the chart a margin is, as a percentage.
fn from_top(margin: Psi, error: Pressure) -> F64 {
  in_errors = (F64(margin.units) / F64(error.units)).clamp(-1.0, F64(errors_above))
  (F64(errors_above) - in_errors) / F64(errors_above + 1) * 100.0
}

fn from_left(day: time.Date, first: time.Date, last: time.Date) -> F64 {
  if first == last { return 50.0 }
  2.0 + F64(time.days_between(first, day)) / F64(time.days_between(first, last)) * 96.0
}

pub view MarginChart(tests: List<ListedTest>, error: Pressure) {
  first = tests.map(test => test.day).min() else return
  last = tests.map(test => test.day).max() else return
  (error_line, minimum_line) = (from_top(error, error), from_top(0, error))

  <figure class="margin-chart">
    <div class="scale" aria-hidden="true">
      <span style.top="0%">"{signed(error * errors_above)} or more"</span>
      <span style.top="{error_line}%">"Error, {signed(error)}"</span>
      <span style.top="{minimum_line}%">"Minimum"</span>
    </div>
    <svg role="img" aria-label="Each test's margin, against the error of {error} psi">
      <rect x="0" y="{error_line}%" width="100%" height="{minimum_line - error_line}%"/>
      <line x1="0" x2="100%" y1="{minimum_line}%" y2="{minimum_line}%"/>
      for test in tests {
        <circle
          class={test.verdict.tone}
          r="6"
          cx="{from_left(test.day, first, last)}%"
          cy="{from_top(test.margin, error)}%"
        >
          <title>
            "{test.customer}, {locale.date(test.day)}: {signed(test.margin)} psi at {test.part}"
          </title>
        </circle>
      }
    </svg>
    <figcaption>
      <span>{locale.date(first)}</span>
      <span class="wide-only">
        "Each dot is a test. A pass in the shaded band is too close to stand."
      </span>
      <span>{locale.date(last)}</span>
    </figcaption>
  </figure>
}
