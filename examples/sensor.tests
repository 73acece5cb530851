import doubles { Mock }
import tasks

type Call = read_byte(Register) | write_byte(Register, u8)
type Reply = byte(u8) | ack | silence

// The calls are their own patterns here.
type BusMock = Mock<Call, Reply, Call>

// It's shared so that several tasks can use it.
shared type FakeBus { mock: BusMock }

// The port has no failure for an unexpected call, so the bus stays silent. The mock still logs the
// call, and its report gives it away.
FakeBus is Bus {
  fn read_byte(edit self, register: Register) -> u8? {
    reply = @mock.call(:read_byte(register), doubles.equal) catch _ { Reply.silence }
    if reply is :byte(value) { value } else { none }
  }

  fn write_byte(edit self, register: Register, value: u8) -> Bool {
    (@mock.call(:write_byte(register, value), doubles.equal) catch _ { Reply.silence }) is :ack
  }
}

fn startup_sequence() -> BusMock {
  var mock = BusMock.new()
  mock.expect_next(:write_byte(:control, 0x80), [:ack])
  mock.expect_next(:read_byte(:status), [:byte(0), :byte(0), :byte(1)])
  mock.expect_next(:write_byte(:control, 0x01), [:ack])
  mock.expect_next(:read_byte(:reading), [:byte(21)], times: :at_least(1))
  mock
}

test "the driver starts the sensor in order" with Bus = FakeBus { mock: startup_sequence() } {
  expect start() == 21
  expect Bus.mock.report() == ""
}

test "starting it without a reset is caught" with Bus = FakeBus { mock: startup_sequence() } {
  expect not Bus.write_byte(:control, 0x01)
  expect Bus.mock.report().contains("had to wait for #1 write_byte(control, 128)")
}

fn two_readings() -> BusMock {
  var mock = BusMock.new()
  mock.expect_calls(:read_byte(:reading), [:byte(21), :byte(22)])
  mock
}

test "tasks that read at once never share a reply" with Bus = FakeBus { mock: two_readings() } {
  readings = simulate(only: [], () => tasks.map([1, 2, 3], _ => Bus.read_byte(:reading)))
  expect readings.filter_map(reading => reading).sorted() == [21, 22]
  expect Bus.mock.problems() == [:unexpected_call(2)]
}
