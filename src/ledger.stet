// Counts the status replies that the terminal owes, and decides when they're lost.
//
// Replies all look alike, so one that's lost looks like a terminal that's always a frame behind. It
// only shows when the requests stop. README.md's rule for finding it has three steps:
// 1. A terminal that owes replies is asked again every few seconds (`next_request`).
// 2. Once it has owed some for too long, the score lets it catch up (`has_owed_too_long`).
// 3. If it answers and then stays silent, the rest are lost (`has_lost_replies`).

// How long a terminal that owes a reply may be silent. One that has been slow to reply is given a
// multiple of its longest silence. Getting over a loss can take that long twice: to ask again, and
// to hear no more.
pub const patience = 2s
const patience_per_silence = 2
const max_patience = 7s

const max_time_owing = 5s

// Asking again waits this long past the deadline, so that a frame that's due then goes first.
const request_delay = 100ms

// What has been heard from the terminal, which decides what its silence means.
type Contact =
  // It has never replied, and perhaps never will. It's late if it was overdue when last asked.
  | unheard(last_asked: MonotonicTime, is_late: Bool)
  // It has just made its first reply, and wasn't late. The first request has no frame, so this says
  // nothing of how long one takes.
  | greeted
  // It has replied before, but not since the last request.
  | asked
  // It has replied since the last request, so the rest should follow.
  | answering

pub type Ledger {
  pub readonly owed: Int = 0,
  pub readonly deadline: MonotonicTime,  // for the next reply
  pub readonly time_to_reply: Duration = patience,
  contact: Contact,
  owing_since: MonotonicTime,    // when it last owed nothing
  waiting_since: MonotonicTime,  // for the next reply
}

pub fn Ledger.new(now: MonotonicTime) -> Ledger {
  Ledger {
    deadline: now + patience,
    contact: :unheard(last_asked: now, is_late: false),
    owing_since: now,
    waiting_since: now,
  }
}

// When to send a request by itself, so that a loss comes to light even while the screen is still.
pub fn Ledger.next_request(self) -> MonotonicTime? {
  if @owed > 0 and @has_ever_replied() { @deadline + request_delay } else { none }
}

pub fn Ledger.has_owed_too_long(self, extra: Duration, now: MonotonicTime) -> Bool {
  @owed > 0 and now - @owing_since >= max_time_owing + extra
}

fn Ledger.has_lost_replies(self, now: MonotonicTime) -> Bool {
  match @contact {
    :answering => now >= @deadline
    // It may only be slow or have stalled, and will then send every reply.
    :greeted | :asked => false
    // It isn't asked again, so its silence has to do.
    :unheard(last_asked, _) => now >= last_asked + max_patience
  }
}

pub fn Ledger.has_ever_replied(self) -> Bool { @contact is not :unheard(_, _) }

pub fn Ledger.is_overdue(self, now: MonotonicTime) -> Bool { @owed > 0 and now >= @deadline }

// The first request has no frame.
pub fn Ledger.frames_owed(self) -> Int {
  if @has_ever_replied() { @owed } else { max(@owed - 1, 0) }
}

// A terminal that never replies is only waited for at first.
pub fn Ledger.replies_expected(self, now: MonotonicTime) -> Int {
  if @has_ever_replied() or now < @deadline { @owed } else { 0 }
}

// How long to wait for the next reply, if at all.
pub fn Ledger.time_to_wait(self, if_stalled: Duration, now: MonotonicTime) -> Duration? {
  if @owed == 0 { return none }
  match @contact {
    :greeted | :asked => if_stalled
    :unheard(_, _) | :answering => if now < @deadline { @deadline - now } else { none }
  }
}

pub fn Ledger.count_request(edit self, now: MonotonicTime) {
  if @has_lost_replies(now) { @write_off() }
  if @owed == 0 { (@owing_since, @waiting_since) = (now, now) }
  if @has_ever_replied() {
    (@contact, @deadline) = (:asked, now + @time_to_reply)
  } else {
    @contact = :unheard(last_asked: now, is_late: @is_overdue(now))
  }

  @owed += 1
}

pub fn Ledger.count_reply(edit self, now: MonotonicTime) {
  require @owed > 0

  silence = now - @waiting_since
  @time_to_reply = (silence * patience_per_silence).clamp(@time_to_reply, max_patience)
  (@waiting_since, @deadline) = (now, now + @time_to_reply)
  @contact = if @contact is :unheard(_, is_late) and not is_late { :greeted } else { :answering }
  @owed -= 1
}

// Forgets a request that couldn't be sent.
pub fn Ledger.take_back(edit self) { @owed = max(@owed - 1, 0) }

// Gives up on all that's owed.
pub fn Ledger.write_off(edit self) {
  if @owed > 0 { (@owed, @time_to_reply) = (0, patience) }
}
