// Scenes run the real main on a simulated network, disk and clock. Each starts on 2027-03-01.
import server/scenarios

// Starts the server and runs a scene.
pub fn play(scene: fn()) {
  settings: [Str] = [
    "ADMIN_EMAIL=registrar@example.com",
    "ADMIN_PASSWORD=a-password",
    "SMTP={scenarios.mail_relay_address("smtp")}",
    "MAIL_FROM=app@example.com",
    "SITE_URL=https://app.example",
  ]

  scenarios.run(main, settings: settings, scene)
}

// All that the server has saved, apart from the sessions, which note when each was last used.
pub fn saved_rows() -> List<scenarios.StoredRow> {
  scenarios.stored_rows().filter(it => not it.table.contains("sessions"))
}
