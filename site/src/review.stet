// The reexamination of a failed gauge's tests.
import locale
import ../../share/pressure { Pressure }
import ../../src/reviews { Review }
import ./margin_chart { MarginChart }
import ./pieces { Fact }
import ./test_table { TestTable }

pub view Reexamination(review: Review, error: Pressure) {
  live reexamined = review.to_retest + review.standing + review.closed

  <p class="lead">
    {scope_text(review)}" A pass stands only if its margin is more than {error} psi."
  </p>
  if review.larger_error is some(larger) {
    <p class="alert warning">
      "Another check found this gauge off by {larger} psi, and the passes that it reaches have to survive that too."
    </p>
  }
  <dl class="stats">
    <Fact label="Tests reexamined">"{@reexamined.size}"</Fact>
    <Fact label="Results that stand">"{review.standing.size}"</Fact>
    <Fact label="Passes recalled">"{review.to_retest.size + review.closed.size}"</Fact>
    <Fact label="Valves to retest">"{review.to_retest.size}"</Fact>
  </dl>
  if not @reexamined.is_empty() { <MarginChart tests={@reexamined} error={error}/> }
  <section id="to-retest">
    <h2>"Valves to retest"</h2>
    <TestTable
      tests={review.to_retest}
      except="gauge"
      label="Valves to retest"
      empty="No valve needs retesting over this failure."
    />
  </section>
  <section id="standing">
    <h2>"Results that stand"</h2>
    <TestTable
      tests={review.standing}
      except="gauge"
      label="Results that stand"
      empty="There are none."
    />
  </section>
  if not review.closed.is_empty() {
    <section id="closed">
      <hgroup>
        <h2>"Other recalled passes"</h2>
        <p>"Each of these valves has a later test, or has been retired."</p>
      </hgroup>
      <TestTable tests={review.closed} except="gauge" label="Other recalled passes"/>
    </section>
  }
}

fn scope_text(review: Review) -> Text {
  start = match review.since {
    some(day) =>
      "This reexamines its tests since its last good check on an earlier day, {locale.date(day)}"
    none => "It had no good check on an earlier day, so this reexamines its tests from the first"
  }

  match review.until {
    some(day) => "{start}, until it passed on {locale.date(day)}."
    none => "{start}."
  }
}
