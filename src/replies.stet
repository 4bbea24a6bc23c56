// Tells the terminal's status replies from keys. They share one stream, which can pause anywhere.

pub const status_reply = "\x1b[0n"

// A reply's pieces may be a second apart, and this leaves some room beyond that.
const max_gap = 1.25s

// The view takes an ESC for the Esc key once this long has passed with nothing after it.
const escape_pause = 50ms

// Esc as kitty's keyboard protocol spells it, which the view reads with no need for a pause.
const escape_key = "\x1b[27u"

pub data Sifted { keys: List<u8> = [], replies: Int = 0 }

pub type Sieve {
  last_input: MonotonicTime,
  matched: Size = 0,    // how many bytes of a reply the input ends with
  held: List<u8> = [],  // the keys that they stand for, if the rest doesn't come
} where matched < status_reply.size

pub fn Sieve.new(now: MonotonicTime) -> Sieve { Sieve { last_input: now } }

// Takes the replies out of this input, and holds back whatever may be the start of another.
pub fn Sieve.sift(edit self, input: [u8], expected_replies: Int, now: MonotonicTime) -> Sifted {
  // The view hasn't seen the pause after a held Esc, and would join it to a key such as [ or ].
  is_rest_of_sequence = input.size > 1 and input[0] == '['
  if @held == "\x1b".bytes and now - @last_input >= escape_pause and not is_rest_of_sequence {
    @held = escape_key.bytes
  }

  @last_input = now
  var sifted = Sifted {}
  for byte in input { @take_byte(byte, edit sifted) }

  // With no reply to come, Esc acts at once. It stays matched, in case one comes after all.
  if sifted.replies >= expected_replies and @held.size == 1 {
    sifted.keys.append(replace(edit @held, []))
  }

  sifted
}

fn Sieve.take_byte(edit self, byte: u8, edit sifted: Sifted) {
  if byte != status_reply[@matched] { sifted.keys.append(@release()) }

  if byte != status_reply[@matched] {
    sifted.keys.push(byte)
  } else if @matched + 1 < status_reply.size {
    @held.push(byte)
    @matched += 1
  } else {
    _ = @release()
    sifted.replies += 1
  }
}

// When to stop waiting for the rest of a reply, if anything is held.
pub fn Sieve.deadline(self) -> MonotonicTime? {
  if @held.is_empty() { none } else { @last_input + max_gap }
}

// What was held back as the start of a reply, once it's too late for the rest.
pub fn Sieve.overdue_keys(edit self, now: MonotonicTime) -> List<u8> {
  if @deadline() is some(due) and now >= due { @release() } else { [] }
}

// Gives up what's held, as keys.
pub fn Sieve.release(edit self) -> List<u8> {
  @matched = 0
  replace(edit @held, [])
}
