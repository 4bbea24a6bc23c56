// Decides when to draw the next frame of a score that's playing.
//
// Frames that are sent faster than a terminal draws them wait in buffers on the way, and are out of
// date when they're seen. So a status request goes along with the frames, and the next waits for
// the terminal's reply, which shows that it has got that far.
import screen_io { ScreenIo }
import tasks
import extra/term_ui as ui

pub const status_request = "\x1b[5n"
pub const status_reply = "\x1b[0n"

const frame_interval = 33ms

// After this long a reply is taken to be lost.
const patience = 2s

// A terminal that's `silent` didn't reply to the first request, so it isn't waited for.
type Status = unasked | awaiting_first_reply | silent | caught_up | awaiting_reply

pub type Pacer { status: Status = :unasked }

pub fn Pacer.new() -> Pacer { Pacer {} }

// Call this from the view. Its timers only ask for frames, and have no say in what they show.
pub fn Pacer.request_frames(edit self, is_playing: Bool) {
  ui.on_event(event => {
    is_reply = event is :unknown(bytes) and bytes == status_reply.bytes
    if is_reply { @status = :caught_up }
    is_reply
  })

  match @status {
    :unasked => if ui.after("first request", 0s) { @ask(:awaiting_first_reply) }
    :awaiting_first_reply => if ui.after("first reply", patience) { @status = :silent }
    :silent => if is_playing { _ = ui.every("frame", frame_interval) }
    :caught_up => if is_playing and ui.every("frame", frame_interval) { @ask(:awaiting_reply) }
    :awaiting_reply => if is_playing and ui.every("reply", patience) { @ask(:awaiting_reply) }
  }
}

fn Pacer.ask(edit self, next: Status) {
  _ = ScreenIo.draw(status_request)  // If it can't be sent, that's like a reply that's lost.
  @status = next
}

// Takes a reply that's still on its way, which would otherwise be typed into the user's shell.
pub fn Pacer.finish(self) {
  if not (@status is :awaiting_first_reply | :awaiting_reply) { return }
  tasks.limit_waits(patience, () => {
    var input = List<u8>()
    while not input.contains(status_reply) and ScreenIo.read(64) is :bytes(more) {
      input.extend(more)
    }
  })
}
