// One test's report, which can be printed for the customer or the water company.
import icons { Icon }
import locale
import ../../src/valve_tests { Report }
import ./correcting { CorrectionButtons, CorrectionList }
import ./layout { Shell }
import ./pieces { Fact, PrintButton, signed }
import ./reading_table { ReadingTable }
import ./withdrawing { withdrawal_text }

view ReportScreen(number: Int) at "/tests/{number}" in Shell {
  live report = await Server.valve_tests.report(number)
  live test = @report.test
  live error = if @test.verdict is :withdrawn { none } else { @report.failure?.error }

  <title>"Test report {number}"</title>
  <header>
    <hgroup>
      <h1>"Backflow test report"</h1>
      <p>"Record {number}, entered on {locale.moment_date(@report.recorded_at)}"</p>
    </hgroup>
    <CorrectionButtons report={@report}/>
    <PrintButton/>
  </header>
  if @report.later_test is some(later) {
    <p class="alert warning replaced">
      <span>
        "This report has been replaced by "
        <a href="/tests/{later.number}">"the valve's test on {locale.date(later.day)}"</a>
        ": {later.verdict.label}."
      </span>
    </p>
  }
  <Outcome report={@report}/>
  <dl class="stats">
    <Fact label="Closest reading ({@test.part})">"{@test.reading} psi"</Fact>
    <Fact label="Minimum">"{@test.minimum} psi"</Fact>
    <Fact label="Margin">"{signed(@test.margin)} psi"</Fact>
  </dl>
  <section id="readings">
    <h2>"Readings"</h2><ReadingTable taken={@report.readings} error={@error}/>
  </section>
  <section><h2>"The test"</h2><TestFacts report={@report}/></section>
  <section><h2>"The valve"</h2><SiteFacts report={@report}/></section>
  if not @report.corrections.is_empty() { <CorrectionList corrections={@report.corrections}/> }
}

view Outcome(report: Report) {
  live test = report.test

  <div class="alert outcome {@test.verdict.tone}">
    <Icon
      name={
        if @test.verdict is :passed | :stands { icons.circle_check } else { icons.circle_alert }
      }
    />
    <div>
      <strong>{@test.verdict.label}</strong>
      <p>
        match @test.verdict {
          :passed | :stands => "Good through {locale.date(report.good_through)}."
          :recalled => "This test no longer shows that the valve is sound."
          :failed => "A reading was below its minimum, so the valve needed repair."
          :withdrawn => if report.withdrawal is some(withdrawal) { "{withdrawal_text(withdrawal)}" }
        }
      </p>
      if report.failure is some(failure) and @test.verdict is :stands | :recalled {
        comparison = if @test.verdict is :stands { "is more than" } else { "isn't more than" }
        <p>
          "Its gauge "
          <a href="/checks/{failure.number}">"failed a check on {locale.date(failure.day)}"</a>
          ". The margin of {@test.margin} psi {comparison} the error of {failure.error} psi."
        </p>
      }
    </div>
  </div>
}

view TestFacts(report: Report) {
  <dl class="facts">
    <Fact label="Tested on">{locale.date(report.test.day)}</Fact>
    <Fact label="Technician">{report.test.technician}</Fact>
    <Fact label="Gauge"><a href="/gauges/{report.test.gauge_id}">{report.test.gauge}</a></Fact>
    <Fact label="Its last good check then">
      {report.gauge_checked_on.map(day => locale.date(day)) else "None"}
    </Fact>
  </dl>
  if not report.note.is_blank() { <p class="note">{report.note}</p> }
}

view SiteFacts(report: Report) {
  live valve = report.valve

  <dl class="facts">
    <Fact label="Customer">{@valve.customer}</Fact>
    <Fact label="Address">{@valve.address}</Fact>
    <Fact label="Valve"><a href="/valves/{report.test.valve_id}">{@valve.serial}</a></Fact>
    <Fact label="Kind">{@valve.kind.label}</Fact>
    if not @valve.location.is_blank() { <Fact label="Where on the site">{@valve.location}</Fact> }
  </dl>
}
