// Withdrawing a test or a check that was recorded in error.
import locale
import ../../src/checks { Reason, ShownWithdrawal }
import ./layout { Field, FormDialog }

// `noun` is "test" or "check", and `on.withdraw` is given the reason.
pub view WithdrawButton(noun: Str, detail: Str, on.withdraw: Reason) {
  var is_asking = false

  fn withdraw(reason: Reason) { await on.withdraw(reason) }

  <button class="ghost" on.click={@is_asking = true}>"Withdraw"</button>
  if @is_asking {
    <FormDialog title="Withdraw this {noun}?" on.close={@is_asking = false}>
      <form on.submit={await withdraw(form)}>
        <p>"{detail} This can't be undone."</p>
        <Field label="Reason" name="reason" required autocomplete="off"/>
        <footer>
          <button class="danger">"Withdraw {noun}"</button>
          <button type="button" on.click={@is_asking = false}>"Cancel"</button>
        </footer>
      </form>
    </FormDialog>
  }
}

pub fn withdrawal_text(withdrawal: ShownWithdrawal) -> Text {
  day = locale.moment_date(withdrawal.at)
  "{withdrawal.name} withdrew this on {day}, so it counts for nothing: “{withdrawal.reason}”"
}
