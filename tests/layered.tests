import framewindow { Frames, Patience, Plan }
import ./call { Call }

// A call in the usual three layers, with a viewer that takes them all. Each test that makes one is
// run again with `shift` added to every number, so that they wrap.
pub data Layered { call: Call, shift: u16 }

// What a plan says, without the shift.
pub data Answer {
  resend: List<Int> = [],
  forward: List<Int> = [],
  drop: List<Int> = [],
  repair: List<Int> = [],
  needs_keyframe: Bool = false,
}

pub fn Layered.new(patience: Patience? = none) -> Layered {
  var call = Call.new(2)
  if patience is some(frames) { _ = call.set_patience(frames) }
  Layered { call, shift: u16(each(0, 65_530)) }
}

pub fn Layered.arrive_as(edit self, number: Int, needs: [Int], layer: u8) -> Answer {
  @read(@call.arrive(number + @shift, needs.map(needed => needed + @shift), layer))
}

pub fn Layered.arrive(edit self, number: Int) -> Answer {
  if number == 0 { return @arrive_as(0, needs: [], layer: 0) }
  @arrive_as(number, [number - [4, 1, 2, 1][number % 4]], u8([0, 2, 1, 2][number % 4]))
}

// The frames from 0 to `last` arrive. Returns the plan at each, and an empty one for those left
// out.
pub fn Layered.run_to(edit self, last: Int, without: [Int] = []) -> List<Answer> {
  var answers = List<Answer>()
  for number in 0..=last {
    answers.push(if without.has(number) { Answer {} } else { @arrive(number) })
  }

  answers
}

pub fn Layered.update(edit self) -> Answer { @read(@call.viewer.update(@call.stream)) }

pub fn Layered.set_patience(edit self, patience: Patience) -> Answer {
  @read(@call.set_patience(patience))
}

pub fn Layered.lose(edit self, number: u16) -> Answer { @read(@call.lose(number +% @shift)) }

pub fn Layered.receive(edit self, number: u16) -> Answer { @read(@call.receive(number +% @shift)) }

pub fn Layered.read(self, plan: Plan) -> Answer {
  Answer {
    resend: @unshift(plan.resend()),
    forward: @unshift(plan.forward()),
    drop: @unshift(plan.drop()),
    repair: @unshift(plan.repair()),
    needs_keyframe: plan.needs_keyframe(),
  }
}

pub fn Layered.unshift(self, frames: Frames) -> List<Int> {
  (copy frames).map(number => Int(number -% @shift))
}

pub fn numbers(first: Int, last: Int, step: Int = 1) -> List<Int> {
  List.filled_by((last - first) / step + 1, index => first + index * step)
}
