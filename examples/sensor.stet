// A sensor driver that reaches its bus through a port. sensor.tests puts a mock behind that port.

pub type Register = control | status | reading

pub port Bus {
  read_byte(register: Register) -> u8?
  write_byte(register: Register, value: u8) -> Bool
}

pub type StartError = no_answer | never_ready

const reset: u8 = 0x80
const measure: u8 = 0x01
const ready: u8 = 0x01
const max_polls = 5

// Resets the sensor, waits until it's ready, starts it, and returns its first reading.
pub fn start() -> u8 fails StartError {
  if not Bus.write_byte(:control, reset) { fail :no_answer }
  for _ in 0..max_polls {
    status = Bus.read_byte(:status) else fail :no_answer
    if status != ready { continue }
    if not Bus.write_byte(:control, measure) { fail :no_answer }
    return Bus.read_byte(:reading) else fail :no_answer
  }

  fail :never_ready
}
