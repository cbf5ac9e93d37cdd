// Correcting or withdrawing a test, from its report.
import calls { Seen }
import locale
import ../../share/pressure { Pressure }
import ../../share/readings { Reading }
import ../../src/corrections
import ../../src/gauges
import ../../src/valve_tests { Report, ShownCorrection }
import ./gauge_field { GaugeField }
import ./layout { Field, FormButtons, FormDialog }
import ./pieces { reading_text }
import ./withdrawing { WithdrawButton }

pub view CorrectionButtons(report: Report) {
  live correction = calls.deciding_on(readings.pressures(report.readings))
  live withdrawal = calls.deciding_on(report.corrections.size)
  var is_correcting_readings = false
  var is_correcting_gauge = false

  if report.allowed.has(:withdraw) {
    <WithdrawButton
      noun="test"
      detail="It stays in the valve's history, but counts for nothing."
      on.withdraw={await Server.corrections.withdraw(report.test.number, @withdrawal.seen, value)}
    />
  }
  if report.allowed.has(:correct) {
    <button on.click={@is_correcting_readings = true}>"Correct the readings"</button>
  }
  if report.allowed.has(:correct_gauge) {
    <button on.click={@is_correcting_gauge = true}>"Correct the gauge"</button>
  }
  if @is_correcting_gauge {
    <GaugeCorrectionDialog report={report} on.close={@is_correcting_gauge = false}/>
  }
  if @is_correcting_readings {
    <ReadingsCorrectionDialog
      report={report}
      seen={@correction.seen}
      on.close={@is_correcting_readings = false}
    />
  }
}

// `seen` comes from the report's own view, which also knows of changes from before this opened.
view ReadingsCorrectionDialog(report: Report, seen: Seen<List<Pressure?>>, on.close) {
  <FormDialog title="Correct the readings" on.close={on.close()}>
    <form
      on.submit={
        await Server.corrections.correct(report.test.number, seen, form)
        await on.close()
      }
    >
      <p>
        "What each part says now will stay on the report."
        if report.lock is :failure {
          " Its gauge has failed, so its readings can only be lowered, and no blank can be filled."
        }
        if report.lock is :withdrawn_failure and report.withdrawal is none {
          " A withdrawn check still locks its readings, so they can only be lowered, and no blank can be filled."
          " The office can withdraw the test, so that it can be recorded again."
        }
      </p>
      for i, reading in report.readings key i {
        <input type="hidden" name="typed[{i}].part" value={reading.part.name}/>
        <Field
          label="{reading.part.name} (psi)"
          name="typed[{i}].psi"
          value={reading.psi}
          placeholder="Not taken"
          inputmode="decimal"
        />
      }
      <Field label="Reason" name="reason" required autocomplete="off"/>
      <FormButtons save="Save correction" on.cancel={on.close()}/>
    </form>
  </FormDialog>
}

view GaugeCorrectionDialog(report: Report, on.close) {
  // The report follows corrections that are made elsewhere, so this keeps it as it was on opening.
  var opened = report
  var gauge_id = ""

  // allow(unchecked-edit): no refresh changes `opened`, and `deciding_on` would let a second press through.
  live seen = Seen.of(@opened.corrections.count(it => it.change is :gauge(..)))
  live all_gauges = Server.gauges.list()
  live offered = (@all_gauges else []).filter(
    it => it.condition is not :retired and it.id != @opened.test.gauge_id
  )

  <FormDialog title="Correct the gauge" on.close={on.close()}>
    <form
      on.submit={
        await Server.corrections.correct_gauge(report.test.number, @seen, form)
        await on.close()
      }
    >
      <p class="note">
        "This test names {report.test.gauge} now. The report will show the change."
        if report.lock is not :unlocked and report.withdrawal is none {
          " The test is locked, so it can't move to a gauge that would unlock it or restore its pass."
          " The office can withdraw it, so that it can be recorded again."
        }
      </p>
      <GaugeField offered={@offered} chosen_id={@gauge_id} name="gauge_id" value={edit @gauge_id}/>
      if @all_gauges is not none and @offered.is_empty() {
        <p class="muted">"No other gauge is in service. The office can add one."</p>
      }
      <Field label="Reason" name="reason" required autocomplete="off"/>
      <FormButtons save="Save correction" on.cancel={on.close()}/>
    </form>
  </FormDialog>
}

pub view CorrectionList(corrections: List<ShownCorrection>) {
  <section>
    <h2>"Corrections"</h2>
    <ul class="list corrections">
      for i, correction in corrections key i {
        <li>
          <div>
            match correction.change {
              :readings(was, became) => for at, reading in was key at {
                <span>{change_text(reading, became[at])}</span>
              }
              :gauge(was, became) => <span>"Gauge: {was} → {became}"</span>
            }
            <small>"{locale.moment_date(correction.at)} · {correction.reason}"</small>
          </div>
        </li>
      }
    </ul>
  </section>
}

fn change_text(was: Reading, became: Reading) -> Text {
  if was == became { return "{was.part.name}: {reading_text(was.psi)}, unchanged" }
  "{was.part.name}: {reading_text(was.psi)} → {reading_text(became.psi)}"
}
