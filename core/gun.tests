import ./pattern { Pattern }
import ./plan { Dash }

fn one_dash() -> Plan {
  var planned = Plan()
  pattern = Pattern { dash: 3_000_000, gap: 9_000_000 }
  planned.add(Dash { start: 1_000_000, end: 4_000_000, pattern })
  planned
}

test "each edge is early by its own delay at the current speed" {
  speed = each(1000, 2000, 10_000)
  var gun = Gun(Valve { open_delay: 80, close_delay: 30, flow: 1 })
  planned = one_dash()
  for tick in 0..5000 {
    gun.steer(planned, tick * speed, speed, may_spray: true)
    expect gun.is_on == (1_000_000 / speed - 80 <= tick < 4_000_000 / speed - 30)
  }
}

test "a dip in the measured speed doesn't close a valve that has just opened" {
  var gun = Gun(Valve { open_delay: 100, close_delay: 100, flow: 1 })
  gun.steer(one_dash(), 500_000, 5000, may_spray: true)
  expect gun.is_on
  gun.steer(one_dash(), 500_000, 4900, may_spray: true)
  expect gun.is_on
}

test "a dip in the measured speed doesn't reopen a valve that has just closed" {
  var gun = Gun(Valve { open_delay: 100, close_delay: 100, flow: 1 })
  gun.steer(one_dash(), 3_500_000, 5000, may_spray: true)
  gun.steer(one_dash(), 3_500_000, 4900, may_spray: true)
  expect not gun.is_on
}

test "a gun that's held shut sprays the rest of its dash when it's let go" {
  var gun = Gun(Valve { open_delay: 0, close_delay: 0, flow: 1 })
  gun.steer(one_dash(), 2_000_000, 100, may_spray: false)
  expect not gun.is_on
  gun.steer(one_dash(), 2_100_000, 2000, may_spray: true)
  expect gun.is_on
}

test "a gun closes at once if a cut leaves nothing of its dash" {
  var gun = Gun(Valve { open_delay: 100, close_delay: 10, flow: 1 }), planned = one_dash()
  gun.steer(planned, 500_000, 5000, may_spray: true)
  expect gun.is_on
  planned.cut(900_000)
  gun.steer(planned, 505_000, 5000, may_spray: true)
  expect not gun.is_on and gun.dash_number == 1
}
