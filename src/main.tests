// Scenes run the real main on a simulated network, disk and clock.
import server/rules
import server/scenarios
import ./account { joined }  // so that stet eval has it
import ./helpers             // and these too

// Starts the server and runs a scene.
pub fn play(scene: fn()) {
  settings: [Str] = [
    "ADMIN_EMAIL=admin@example.com",
    "ADMIN_PASSWORD=a-password",
    "SMTP={scenarios.mail_relay_address("smtp")}",
    "MAIL_FROM=app@example.com",
    "SITE_URL=https://app.example",
  ]

  scenarios.run(
    main,
    settings: settings,
    other_programs: _ => disable_as_before() catch error { panic("{error}") },
    scene,
  )
}

// Stands in for an earlier release, and disables Bo as that would, which is only for signing in.
fn disable_as_before() -> u8 {
  with saved_state.Store = database.open(state.store_options) {
    database.change(rules.no_caller(), (_, tx) => {
      member = tx.members.by_name("bo@example.com") else panic("no such account")
      members.disable(edit tx, member.id, members.allowed_by_app(), database)
    })
  }

  0
}
