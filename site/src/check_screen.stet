// One gauge check, and if it failed, what that means for the gauge's tests.
import locale
import ../../src/account
import ../../src/checks { ShownCheck }
import ../../src/reviews
import ./layout { Shell }
import ./pieces { Fact, PrintButton }
import ./review { Reexamination }
import ./withdrawing { WithdrawButton, withdrawal_text }

view CheckScreen(number: Int) at "/checks/{number}" in Shell {
  live check = await Server.checks.one(number)
  live review = await Server.reviews.of_check(number)
  live allowed = await Server.account.allowed()
  live outcome = if @check.result is :good { "passed" } else { "failed" }
  live lock_notice = if @check.result is :good { "" } else { " Those it reexamined stay locked." }

  <title>"Check of {@check.gauge}"</title>
  <header>
    <hgroup>
      <h1>"Gauge {@check.gauge} {@outcome} its check"</h1>
      <p>
        "Record {number}, entered by {@check.recorder} on {locale.moment_date(@check.recorded_at)}"
      </p>
    </hgroup>
    if @allowed.has(:record_checks) and @check.withdrawal is none {
      <WithdrawButton
        noun="check"
        detail="The gauge's tests will be judged as if this check had never been made.{@lock_notice}"
        on.withdraw={await Server.checks.withdraw(number, value)}
      />
    }
    <PrintButton/>
  </header>
  if @check.withdrawal is some(withdrawal) { <p class="alert">{withdrawal_text(withdrawal)}</p> }
  <CheckFacts check={@check}/>
  if @review is some(review) { <Reexamination review={review} error={@check.error}/> }
}

view CheckFacts(check: ShownCheck) {
  <dl class="facts">
    <Fact label="Gauge"><a href="/gauges/{check.gauge_id}">{check.gauge}</a></Fact>
    <Fact label="Checked on">{locale.date(check.day)}</Fact>
    <Fact label="Error found">"{check.error} psi"</Fact>
    if not check.note.is_blank() { <Fact label="Certificate or note">{check.note}</Fact> }
  </dl>
}
