// Hides the milliseconds by which the store's housekeeping can shift a write's time, and nothing
// else. A server that runs under `Ticks` takes up each request on the next tick, and its clock
// shows only whole ticks. So a delay of a tick or more still shows in later times and ids.
import net { Conn, Net }
import random
import tasks

const tick = 10ms

pub data Ticks {}

pub Ticks is Clock {
  fn now(self) -> Moment { Clock.now().round_down(tick) }
  forward monotonic, monotonic_micros
}

pub Ticks is Net {
  // A scene sends each request on a new connection.
  fn accept(self, on: Conn) -> Net.accept {
    accepted = Net.accept(on)
    now = Clock.now()
    _ = tasks.sleep(now.round_down(tick) + tick - now)
    accepted
  }

  forward listen, listen_as, connect, connect_public, read, write, write_pieces, write_counted
  forward read_some, peek, write_some, wait_for_any, wait_for_close, bytes_written, unacked_bytes
  forward peer_key, cancel_on_close, shutdown, cancel_holder, close, reset_on_close, is_open
  forward keep_open, attach_to_task
}

// A scene's random numbers depend on which of its steps is running. The shift can move a draw into
// the next step, and so change an id's random half. These depend on the tick instead.
pub Ticks is Random {
  fn below(self, n: Int) -> Int { random.new(@now().ms()).below(max(n, 1)) }
  fn bytes(self, n: Int) -> List<u8> { random.new(@now().ms()).bytes(n) }
}
