// Scenes run the real main on a simulated network, disk and clock.
import time
import server/scenarios
import ./testing/samples { date }
import ./testing/users { joined }  // so that stet eval has it

// Starts the server and runs a scene.
pub fn play(scene: fn()) { play_in_zone("UTC0", scene) }

pub fn play_in_zone(zone: Str, scene: fn()) { play_with(zone, [], scene) }

// `folder` is an embedded data folder, which the server first starts on.
pub fn play_on_data(folder: [(Str, [u8])], scene: fn()) {
  paths = folder.map(((name, _)) => "data/{name}")
  play_with("UTC0", List.filled_by(folder.size, i => (paths[i][..], folder[i].1)), scene)
}

fn play_with(zone: Str, files: [(Str, [u8])], scene: fn()) {
  settings: [Str] = [
    "TZ={zone}",
    "ADMIN_EMAIL=admin@example.com",
    "ADMIN_PASSWORD=a-password",
    "SMTP={scenarios.mail_relay_address("smtp")}",
    "MAIL_FROM=app@example.com",
    "SITE_URL=https://app.example",
  ]

  scenarios.run(main, settings: settings, files: files, scene)
}

// Sets the server's date, and leaves its time of day.
pub fn set_today(month_and_day: Str) {
  scenarios.move_clock(date(month_and_day).start_of_day() - time.date(Clock.now()).start_of_day())
}
