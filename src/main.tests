// Scenes run the real main on a simulated network, disk and clock.
import server/scenarios { run_command, start, wait }
import ./helpers { joined }  // so that stet eval has it

pub const admin_settings: List<Text> = [
  "ADMIN_EMAIL=admin@example.com",
  "ADMIN_PASSWORD=a-password",
]

// These add an admin, and send mail to a simulated relay.
pub fn usual_settings() -> List<Text> {
  admin_settings + [
    "SMTP={scenarios.mail_relay_address("smtp")}",
    "MAIL_FROM=app@example.com",
    "SITE_URL=https://app.example",
  ]
}

// Starts the server and runs a scene.
pub fn play(scene: fn()) { scenarios.run(main, settings: usual_settings(), scene) }

// Lets `save` write to the empty store, and then starts the server on that data and runs a scene.
pub fn play_on_saved<E: Shown>(save: concurrent fn() fails E, settings: [Text], scene: fn()) {
  scenarios.run(() => main_or(save), autostart: false, settings: settings, () => {
    expect run_command("").exit_code == 0
    start_this_release()
    wait(1s)
    scene()
  })
}

// Runs a scene that has `earlier` as its server, until it calls `start_this_release`.
pub fn play_on_earlier<E: Shown>(earlier: concurrent fn() fails E, settings: [Text], scene: fn()) {
  scenarios.run(() => main_or(earlier), settings: settings, scene)
}

pub fn start_this_release() { start(["RELEASE=this"]) }

// A scene's machine has just one program, so a setting says whether that's the real one yet.
fn main_or<E: Shown>(stand_in: fn() fails E) -> u8 {
  if Env.get("RELEASE") == "this" { return main() }
  stand_in() catch e { panic("the stand-in for main failed: {e}") }
  0
}
