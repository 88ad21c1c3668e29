// A scene runs the real main on a simulated network, disk and clock. Those in scenes/ have a file
// for each subject, and share the helpers in scenes/helpers/.
import server/scenarios
import ./scenes/helpers/machine { set_clock }

with scenarios

pub fn with_relay(scenario: fn()) {
  scenarios.run(main, settings: ["--listen", "127.0.0.1:8090", "--data", "data"], scenario)
}

// Otherwise a scene's clock begins on 1 March 2027.
pub fn with_relay_in_january(scenario: fn()) {
  with_relay(() => {
    set_clock("2027-01-07T12:00:00Z")
    scenario()
  })
}
