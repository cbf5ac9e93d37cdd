// Scenes run the real main on a simulated network, disk and clock.
import test_tabs { css, open_tab, role }
import time
import server/scenarios
import ./testing/samples { date }
import ./testing/users { joined, sign_in_by_form }  // `joined` is here for stet eval.

// Starts the server and runs a scene.
pub fn play(scene: fn()) { play_in_zone("UTC0", scene) }

pub fn play_in_zone(zone: Str, scene: fn()) { play_with(zone, [], scene) }

// `folder` is an embedded data folder, which the server first starts on.
pub fn play_on_data(folder: [(Str, [u8])], scene: fn()) {
  paths = folder.map(((name, _)) => "data/{name}")
  play_with("UTC0", List.filled_by(folder.size, i => (paths[i][..], folder[i].1)), scene)
}

fn play_with(zone: Str, files: [(Str, [u8])], scene: fn()) {
  settings: [Str] = [
    "TZ={zone}",
    "ADMIN_EMAIL=admin@example.com",
    "ADMIN_PASSWORD=a-password",
    "SMTP={scenarios.mail_relay_address("smtp")}",
    "MAIL_FROM=app@example.com",
    "SITE_URL=https://app.example",
  ]

  scenarios.run(main, settings: settings, files: files, scene)
}

// Sets the server's date, and leaves its time of day.
pub fn set_today(month_and_day: Str) {
  scenarios.move_clock(date(month_and_day).start_of_day() - time.date(Clock.now()).start_of_day())
}

test "the example in README.md runs as shown" with scenarios, test_tabs {
  play(() => {
    tab = open_tab("/")
    sign_in_by_form(tab, "admin", "a-password")
    tab.click("Gauges")
    tab.click("Add a gauge")
    tab.type("Serial number", "G-1")
    tab.click("Add gauge")

    tab.click("Valves")
    tab.click("Add a valve")
    tab.type(role(:field, "Customer"), "Mill Cafe")
    tab.type("Address", "1 Mill Road")
    tab.type("Serial number", "V-1")
    tab.click("Add valve")

    tab.click("Record a test")
    tab.type("Check 1 (psi)", "5.20")
    tab.type("Check 2 (psi)", "2.00")
    tab.type("Relief valve (psi)", "3.00")
    tab.type("Gauge", "G-1 (Never checked)")
    tab.click("Record test")
    expect tab.is_visible("Pass") and tab.texts(css(".stats dd"))[2] == "+0.20 psi"

    tab.click("Gauges")
    tab.click("Gauge G-1")
    tab.click("Record a check")
    tab.click("Failed")
    tab.type("Error found (psi)", "0.30")
    tab.click("Record check")
    expect tab.has_text(css("#to-retest"), "Mill Cafe")

    tab.click(css("nav a[href='/retests']"))
    expect tab.count(css("tbody tr")) == 1 and tab.has_text(css("tbody"), "Mill Cafe")
    expect tab.is_visible("Check 1: margin 0.20, error 0.30 psi")
  })
}
