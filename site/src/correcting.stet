// Correcting or withdrawing a test, from its report.
import calls
import locale
import ../../src/corrections
import ../../src/valve_tests { Report, ShownCorrection }
import ./layout { Field, FormButtons, FormDialog }
import ./withdrawing { WithdrawButton }

pub view CorrectionButtons(report: Report) {
  live number = report.test.number
  live decision = calls.deciding_on(report.test.reading)
  var is_correcting = false

  if report.allowed.has(:withdraw) {
    <WithdrawButton
      noun="test"
      detail="It stays in the valve's history, but counts for nothing."
      on.withdraw={await Server.corrections.withdraw(@number, @decision.seen, value)}
    />
  }
  if report.allowed.has(:correct) {
    <button on.click={@is_correcting = true}>"Correct the reading"</button>
  }
  if @is_correcting {
    <FormDialog title="Correct the reading" on.close={@is_correcting = false}>
      <form
        on.submit={
          await Server.corrections.correct(@number, @decision.seen, form)
          @is_correcting = false
        }
      >
        <p>
          "It's recorded as {report.test.reading} psi, which will stay on the report."
          if report.lock is :failure { " Its gauge has failed, so it can only be lowered." }
          if report.lock is :withdrawn_failure and report.withdrawal is none {
            " A withdrawn check still locks it, so it can only be lowered."
            " The office can withdraw the test, so that it can be recorded again."
          }
        </p>
        <Field label="Right reading (psi)" name="reading" inputmode="decimal" required/>
        <Field label="Reason" name="reason" required autocomplete="off"/>
        <FormButtons save="Save correction" on.cancel={@is_correcting = false}/>
      </form>
    </FormDialog>
  }
}

pub view CorrectionList(corrections: List<ShownCorrection>) {
  <section>
    <h2>"Corrections"</h2>
    <ul class="list corrections">
      for i, correction in corrections key i {
        <li>
          <div>
            <span>"From {correction.was} to {correction.became} psi"</span>
            <small>"{locale.moment_date(correction.at)} · {correction.reason}"</small>
          </div>
        </li>
      }
    </ul>
  </section>
}
