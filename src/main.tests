// Scenes run the real main on a simulated network, disk and clock.
import server/scenarios
import ./charts { save_crowd }
import ./helpers { joined }  // so that stet eval has it
import ./upgrade { earlier_release, save_office_without_desks }

// Put any settings that the server needs here, as in "LIMIT=5".
pub fn usual_settings() -> List<Text> {
  [
    "ADMIN_EMAIL=admin@example.com",
    "ADMIN_PASSWORD=a-password",
    "SMTP={scenarios.mail_relay_address("smtp")}",
    "MAIL_FROM=app@example.com",
    "SITE_URL=https://app.example",
  ]
}

// Starts the server and runs a scene.
pub fn play(scene: fn()) { scenarios.run(main, settings: usual_settings(), scene) }

// This is the main of the tests that start on data which is already saved.
pub fn either_release() -> u8 {
  if Env.get("RELEASE") == "this" { return main() }
  if Env.get("RELEASE") == "without desks" {
    save_office_without_desks() catch e { panic("the office wasn't saved: {e}") }
    return 0
  }

  if Env.get("RELEASE") == "crowd" {
    (usual, warm) = (Env.get("USUAL")?.to_int() else 0, Env.get("WARM")?.to_int() else 0)
    save_crowd(usual, warm) catch e { panic("the crowd wasn't saved: {e}") }
    return 0
  }

  earlier_release() catch e { panic("the earlier release failed: {e}") }
  0
}
