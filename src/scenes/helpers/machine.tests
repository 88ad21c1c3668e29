// Stopping and starting the relay in a scene, and setting its machine's clock.
import time
import server/scenarios { checkpoint, kill, move_clock, power_loss, send_sigterm, start }

with scenarios

pub type Stop = terminated | killed | power_cut

pub fn restart(how: Stop) {
  match how {
    :terminated => send_sigterm()
    :killed => kill()
    :power_cut => power_loss()
  }

  start([])
}

pub fn exit_code_of_a_start() -> Int {
  scenarios.run_command("--listen 127.0.0.1:8090 --data data").exit_code
}

pub fn set_clock(to: Str) {
  moment = time.parse(to) else panic("{to} isn't a time")
  move_clock(moment - Moment.from_ms(checkpoint().at))
}
