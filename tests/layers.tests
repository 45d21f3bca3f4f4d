import framewindow { Plan }
import ./call { Call }

// Every `period` frames there's one of layer 1, which needs the last one of that layer. The rest
// are base frames. So a viewer can only begin layer 1 at a keyframe.
fn two_chains(edit call: Call, number: Int, period: Int) -> Plan {
  match number % period {
    0 => call.arrive(number, needs: [number - period], layer: 1)
    1 => call.arrive(number, needs: [max(number - 2, 0)])
    else => call.arrive(number, needs: [number - 1])
  }
}

test "moving down drops the held frames above the new layer, and ends their repairs" {
  var call = Call.started(1)
  _ = call.arrive(2, needs: [1], layer: 1)
  plan = call.switch_to(0)
  expect plan.drop().list() == [2] and plan.repair().is_empty()
}

test "a layer that can start from the base needs no keyframe" {
  var call = Call.started(0)
  _ = call.arrive(1, needs: [0], layer: 1)
  expect call.switch_to(2).forward().is_empty()
  expect call.arrive(2, needs: [1], layer: 2).drop().list() == [2]
  expect call.arrive(3, needs: [0], layer: 2).forward().list() == [3]
  _ = call.arrive(4, needs: [0])
  expect not call.chain(5, 200).needs_keyframe()
}

test "after a move up, only a dropped base frame costs a keyframe at once" {
  var call = Call.started(0)
  unwanted = call.arrive(1, needs: [0], layer: 1)
  expect unwanted.drop().list() == [1] and not unwanted.needs_keyframe()
  expect not call.switch_to(1).needs_keyframe()

  stranded = call.arrive(2, needs: [1], layer: 1)
  expect stranded.drop().list() == [2] and not stranded.needs_keyframe()
  base = call.arrive(3, needs: [0])
  expect base.forward().list() == [3] and not base.needs_keyframe()

  frozen = call.arrive(4, needs: [2])
  expect frozen.drop().list() == [4] and frozen.needs_keyframe()
}

test "a layer that never starts gets a keyframe a window later, however sparse it is" {
  var call = Call.started(0)
  period = each(2..64)
  for number in 1..=period { _ = two_chains(edit call, number, period) }
  _ = call.switch_to(1)

  deadline = 2 * period + 64
  for number in period + 1..=deadline {
    plan = two_chains(edit call, number, period)
    expect plan.forward().has(u16(number)) == (number % period != 0)
    expect plan.needs_keyframe() == (number == deadline)
  }
}

test "moving down cancels that keyframe only if it leaves the stuck layer" {
  var call = Call.started(0)
  max_layer = u8(each(0, 1))
  for number in 1..=68 {
    if number == 3 { _ = call.switch_to(2) }
    if number == 60 { _ = call.switch_to(max_layer) }
    expect two_chains(edit call, number, 2).needs_keyframe() == (number == 68 and max_layer == 1)
  }
}
