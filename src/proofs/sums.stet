// **Sums.** A machine's cords add up to its draw. A breaker's sum is a claim in readings.stet.
import ../machine { Machine }

// No milliamp is lost or counted twice in sharing a machine between its cords.
pub proof fn cords_add_up(machine: Machine) {
  claim machine.ma_from(:a) + machine.ma_from(:b) == machine.draw_ma()
}
