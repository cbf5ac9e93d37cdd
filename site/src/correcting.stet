// Correcting or withdrawing a test, from its report.
import calls
import locale
import ../../share/readings { Reading }
import ../../src/corrections
import ../../src/valve_tests { Report, ShownCorrection }
import ./layout { Field, FormButtons, FormDialog }
import ./parts { reading_text }
import ./withdrawing { WithdrawButton }

pub view CorrectionButtons(report: Report) {
  live number = report.test.number
  live decision = calls.deciding_on(readings.pressures(report.readings))
  var is_correcting = false

  if report.allowed.has(:withdraw) {
    <WithdrawButton
      noun="test"
      detail="It stays in the valve's history, but counts for nothing."
      on.withdraw={await Server.corrections.withdraw(@number, @decision.seen, value)}
    />
  }
  if report.allowed.has(:correct) {
    <button on.click={@is_correcting = true}>"Correct the readings"</button>
  }
  if @is_correcting {
    <FormDialog title="Correct the readings" on.close={@is_correcting = false}>
      <form
        on.submit={
          await Server.corrections.correct(@number, @decision.seen, form)
          @is_correcting = false
        }
      >
        <p>
          "What each part says now will stay on the report."
          if report.lock is :failure {
            " Its gauge has failed, so its readings can only be lowered, and no blank can be filled."
          }
          if report.lock is :withdrawn_failure and report.withdrawal is none {
            " A withdrawn check still locks its readings, so they can only be lowered, and no blank can be filled."
            " The office can withdraw the test, so that it can be recorded again."
          }
        </p>
        for i, reading in report.readings key i {
          <input type="hidden" name="typed[{i}].part" value={reading.part.name}/>
          <Field
            label="{reading.part.name} (psi)"
            name="typed[{i}].psi"
            value={reading.psi}
            placeholder="Not taken"
            inputmode="decimal"
          />
        }
        <Field label="Reason" name="reason" required autocomplete="off"/>
        <FormButtons save="Save correction" on.cancel={@is_correcting = false}/>
      </form>
    </FormDialog>
  }
}

pub view CorrectionList(corrections: List<ShownCorrection>) {
  <section>
    <h2>"Corrections"</h2>
    <ul class="list corrections">
      for i, correction in corrections key i {
        <li>
          <div>
            match correction.change {
              :readings(was, became) => for at, reading in was key at {
                <span>{change_text(reading, became[at])}</span>
              }
              :gauge(was, became) => <span>"Gauge: {was} → {became}"</span>
            }
            <small>"{locale.moment_date(correction.at)} · {correction.reason}"</small>
          </div>
        </li>
      }
    </ul>
  </section>
}

fn change_text(was: Reading, became: Reading) -> Text {
  if was == became { return "{was.part.name}: {reading_text(was.psi)}, unchanged" }
  "{was.part.name}: {reading_text(was.psi)} → {reading_text(became.psi)}"
}
