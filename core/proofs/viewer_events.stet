// A viewer's five calls as data, so that one proof can cover them all.

import ../frames { FrameNumber, Layer }
import ../plan { Plan }
import ../stream { Stream }
import ../viewer { Patience, Viewer }

pub type Event =
  | update
  | set_max_layer(Layer)
  | set_patience(Patience)
  | lost(FrameNumber)
  | received(FrameNumber)

internal fn apply(edit viewer: Viewer, stream: Stream, event: Event) -> Plan {
  claim result.newest == stream.newest and result.newest_serial == stream.history.newest_serial

  match event {
    :update => viewer.update(stream)
    :set_max_layer(layer) => viewer.set_max_layer(stream, layer)
    :set_patience(patience) => viewer.set_patience(stream, patience)
    :lost(number) => viewer.report_lost(stream, number)
    :received(number) => viewer.report_received(stream, number)
  }
}
