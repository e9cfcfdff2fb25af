// Scenes run the real main on a simulated network, disk and clock.
import error
import server/scenarios

// Starts the server and runs a scene.
pub fn play(scene: fn()) { scenarios.run(main, settings: play_settings(), scene) }

// Like `play`, on whatever `save_data` has left on the disk.
pub fn play_after(save_data: concurrent fn() fails error.Error | settings.Invalid, scene: fn()) {
  scenarios.run(() => {
    save_data()
    main()
  }, settings: play_settings(), scene)
}

fn play_settings() -> List<Text> {
  [
    "ADMIN_EMAIL=admin@example.com",
    "ADMIN_PASSWORD=a-password",
    "SMTP={scenarios.mail_relay_address("smtp")}",
    "MAIL_FROM=app@example.com",
    "SITE_URL=https://app.example",
  ]
}
