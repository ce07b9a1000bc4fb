// Starts the real server on a simulated network, disk and clock, for the tests in scenes/.
import server/scenarios { start, wait }

// A new server, whose boss is chief. It starts on 2027-03-01, at 16:30 UTC.
pub fn with_server(scene: fn()) {
  settings: List<Str> = ["BOSS_NAME=chief", "BOSS_PASSWORD=chief password"]
  scenarios.run(main, autostart: false, settings: settings, () => {
    wait(7h + 30m, jumps: 1)
    start([])
    scene()
  })
}

// A server on the files of a saved store. It starts on the same day, this long after 09:00 UTC.
pub fn with_saved_server(files: [(Str, [u8])], after: Duration, scene: fn()) {
  scenarios.run(main, autostart: false, () => {
    for (name, bytes) in files { scenarios.write_file("data/{name}", bytes) }
    wait(after, jumps: 1)
    start([])
    scene()
  })
}
