// A tiny call server. Ann takes the base layer, and Bob takes the next one too. It prints what a
// real server would send.

import framewindow { Frame, FrameNumber, Frames, Patience, Plan, Requester, Stream, Viewer }

data Guest { name: Text, viewer: Viewer }
data Server { stream: Stream, requester: Requester, guests: List<Guest> }

fn Server.on_frame(edit self, frame: Frame) {
  Console.print("frame {frame.number} arrives (layer {frame.layer})")
  if @stream.add(frame) != :accepted { return }
  for edit guest in @guests {
    plan = guest.viewer.update(@stream)
    carry_out(plan, guest.name, edit @requester)
  }
}

fn Server.on_loss(edit self, who: Int, number: FrameNumber) {
  edit guest = @guests[who]
  Console.print("{guest.name} didn't get {number}")
  plan = guest.viewer.report_lost(@stream, number)
  carry_out(plan, guest.name, edit @requester)
}

fn Server.on_receipt(edit self, who: Int, number: FrameNumber) {
  edit guest = @guests[who]
  plan = guest.viewer.report_received(@stream, number)
  Console.print("{guest.name} got {number}, and can show {plan.usable().list()}")
  carry_out(plan, guest.name, edit @requester)
}

fn Server.set_patience(edit self, who: Int, patience: Patience) {
  edit guest = @guests[who]
  Console.print("{guest.name} now has a patience of {patience}")
  plan = guest.viewer.set_patience(@stream, patience)
  carry_out(plan, guest.name, edit @requester)
}

fn carry_out(plan: Plan, name: Str, edit requester: Requester) {
  report("resend to {name}", plan.resend())
  report("forward to {name}", plan.forward())
  report("drop for {name}", plan.drop())

  now = Clock.monotonic()
  report("ask the sender for", requester.take_repairs(plan, now))
  if requester.take_keyframe(plan, now) { Console.print("  ask the sender for a keyframe") }
}

fn report(action: Str, frames: Frames) {
  for number in copy frames { Console.print("  {action}: {number}") }
}

fn main() {
  var server = Server {
    stream: Stream.new(),
    requester: Requester.new(retry_after: 200ms),
    guests: [
      Guest { name: "Ann", viewer: Viewer.new(max_layer: 0) },
      Guest { name: "Bob", viewer: Viewer.new(max_layer: 1) },
    ],
  }

  Console.print("-- Frame 65535 is lost on its way in, which matters only to Bob.")
  server.on_frame(Frame { number: 65_534, layer: 0, needs: 0 })
  server.on_frame(Frame { number: 0, layer: 1, needs: 0b1 })
  server.on_frame(Frame { number: 65_535, layer: 1, needs: 0b1 })

  Console.print("-- Frame 1 is lost on its way to Ann.")
  server.on_frame(Frame { number: 1, layer: 0, needs: 0b100 })
  server.on_loss(who: 0, number: 1)
  server.on_receipt(who: 0, number: 1)

  Console.print("-- Frame 2 is never repaired, because the sender is cut off for a while.")
  server.on_frame(Frame { number: 3, layer: 0, needs: 0b1 })
  server.on_frame(Frame { number: 90, layer: 0, needs: 0b1 })
  server.on_frame(Frame { number: 91, layer: 0, needs: 0 })

  Console.print("-- Frame 92 is too late for Bob, so he goes on without it or a keyframe.")
  server.set_patience(who: 1, patience: 1)  // A real one would cover about four round trips.
  server.on_frame(Frame { number: 93, layer: 1, needs: 0b1 })
  server.on_frame(Frame { number: 94, layer: 0, needs: 0b100 })
  server.on_frame(Frame { number: 95, layer: 0, needs: 0b1 })
  server.on_frame(Frame { number: 92, layer: 1, needs: 0b1 })
}
