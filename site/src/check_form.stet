// The dialog in which the office records a gauge's check.
import editing { Draft }
import router
import time { Date }
import ../../share/pressure { Pressure }
import ../../src/checks { NewCheck, ShownCheck }
import ../../src/gauges { ShownGauge }
import ../../src/reviews
import ./layout { Field, FormButtons, FormDialog }

pub view CheckDialog(gauge: ShownGauge, its_checks: List<ShownCheck>, today: Date, on.close) {
  var draft = Draft<NewCheck>.blank().preset((edit new) => new.day.set(today))
  live has_failed = @draft.result.value() is some(:failed)
  live has_good_check_that_day = its_checks.any(check => {
    check.result is :good and check.withdrawal is none and @draft.day.value() == check.day
  })

  fn save(entry: NewCheck) {
    number = await Server.checks.record(gauge.id, entry)
    if entry.result is :failed { router.push("/checks/{number}") } else { await on.close() }
  }

  <FormDialog title="Record a check of {gauge.details.serial}" on.close={on.close()}>
    <form edits={edit @draft} key={gauge.id} on.submit={await save(form)}>
      <fieldset class="choices">
        <legend>"Result"</legend>
        <label>
          <input type="radio" value="good" checked={edit @draft.result}/>"Good"
        </label>
        <label><input type="radio" value="failed" checked={edit @draft.result}/>"Failed"</label>
      </fieldset>
      <div class="field-pair">
        <Field label="Date of the check" type="date" value={edit @draft.day} required/>
        <Field label="Error found (psi)" inputmode="decimal" value={edit @draft.error}/>
      </div>
      <p class="muted">
        if @has_failed {
          "Enter the largest error, whether it read high or low. If the gauge has been repaired, record its good check after this one."
        } else {
          "If the gauge had to be adjusted before it passed, record that as a failed check first."
        }
      </p>
      if @has_failed
          and @draft.day.value() is some(day)
          and @draft.error.value() is some(error)
          and error > 0 {
        <ImpactNotice gauge_id={gauge.id} day={day} error={error}/>
      }
      if @draft.result.value() is some(:good) and @draft.day.value() is some(day) {
        <ClearedValvesNotice gauge_id={gauge.id} day={day}/>
      }
      if @has_failed and @has_good_check_that_day {
        <p class="alert warning" role="status">
          "This gauge already has a good check on that day. If it came after the repair, record it again after this failure."
        </p>
      }
      <Field label="Certificate or note" value={edit @draft.note}/>
      <FormButtons save="Record check" on.cancel={on.close()}/>
    </form>
  </FormDialog>
}

view ImpactNotice(gauge_id: Text, day: Date, error: Pressure) {
  live impact = Server.reviews.preview(gauge_id, day, error)

  <p class="alert warning" role="status">
    if @impact is some(impact) {
      tests = impact.tests.with_noun("test", "tests")
      valves = impact.valves_to_retest.with_noun("valve", "valves")
      "This reexamines {tests}, and leaves {valves} to retest."
    } else {
      "Looking at its tests…"
    }
  </p>
}

view ClearedValvesNotice(gauge_id: Text, day: Date) {
  live count = Server.reviews.preview_good(gauge_id, day)

  match @count {
    none => <p class="muted">"Looking at the retest list…"</p>
    some(count) => if count > 0 {
      valves = count.with_noun("valve", "valves")
      <p class="alert warning" role="status">
        "Saving this would take {valves} off the retest list. Check the date and the gauge."
      </p>
    }
  }
}
