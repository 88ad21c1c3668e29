// A scene runs the real main on a simulated network, disk and clock. Those in scenes/ have a file
// for each subject, and share the helpers in scenes/helpers/.
import server/scenarios
import ./scenes/helpers/machine { set_clock }

with scenarios

pub fn with_relay(scenario: fn()) {
  scenarios.run(main, settings: ["--listen", "127.0.0.1:8090", "--data", "data"], scenario)
}

// Otherwise a scene's clock begins on 1 March 2027.
pub fn with_relay_in_january(scenario: fn()) {
  with_relay(() => {
    set_clock("2027-01-07T12:00:00Z")
    scenario()
  })
}

fn has_folder(name: Str) -> Bool {
  scenarios.main_host().edit_disk(disk => disk.is_folder(name))
}

// A scene's disk begins with a folder named data, so this uses another.
test "a missing, malformed or unknown option gives exit code 2, with no output and no folder" {
  options = each(
    "--listen 127.0.0.1:8090",
    "--data new",
    "--listen nonsense --data new",
    "--listen 127.0.0.1:8090 --data new --fast",
  )
  scenarios.run(main, autostart: false, () => {
    ended = scenarios.run_command(options)
    expect ended.exit_code == 2 and ended.stdout == "" and not has_folder("new")

    scenarios.start(["--listen", "127.0.0.1:8090", "--data", "new"])
    expect has_folder("new")
  })
}
