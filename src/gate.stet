// Shares one registry among the chips of a search. A chip is known by its position in the list, and
// needs a place for each call but a backup. A Retry-After holds back every chip's calls.
import tasks

const max_open_calls = 8

pub type Gate {
  first_calls: Deque<Int>,
  retries: Deque<Int> = Deque(),
  prefers_retry: Bool = false,
  withdrawn: Set<Int> = Set(),  // chips to pass over when they reach the front of a queue
  next: Int? = none,            // the one chip that may take a place, which keeps calls in order
  open_calls: Size,
  held_until: MonotonicTime = MonotonicTime.distant_past(),  // the end of the latest Retry-After
  turns: tasks.Notify,
  closing: tasks.Notify,  // woken by a Retry-After that passes the deadline
}
  claim @open_calls <= 8 and (@next is none or @open_calls < 8)

// A gate for each registry, in rank order.
pub type Gates { by_rank: List<Gate> }

pub shared port Traffic = Gates {
  is_next,
  open_call,
  end_call,
  queue_retry,
  withdraw,
  hold,
  held_until,
  turn_key,
  closing_key,
}

// One chip's right to take turns at one registry.
pub data Ticket { rank: Int, position: Int }

pub fn Gates.new(registry_count: Size, chip_count: Size) -> Gates {
  Gates { by_rank: List.filled_by(registry_count, _ => Gate.new(chip_count)) }
}

// The first chip needn't queue for its first call, so a chip that's searched alone is always asked
// about, however short the deadline.
fn starts_with_a_place(position: Int) -> Bool { position == 0 }

fn Gate.new(chip_count: Size) -> Gate {
  var first_calls = Deque<Int>(), open_calls: Size = 0
  for position in 0..chip_count {
    if starts_with_a_place(position) { open_calls += 1 } else { first_calls.push_back(position) }
  }

  var gate = Gate {
    first_calls,
    open_calls,
    turns: tasks.Notify.new(),
    closing: tasks.Notify.new(),
  }

  gate.choose_next()
  gate
}

// Retries and first calls take a free place by turns, so that neither can starve the other.
fn Gate.choose_next(edit self) {
  while @next is none and @open_calls < max_open_calls {
    is_retry = @first_calls.is_empty() or (@prefers_retry and not @retries.is_empty())
    position = (if is_retry { @retries.pop_front() } else { @first_calls.pop_front() }) else return
    if @withdrawn.has(position) { continue }

    @prefers_retry = not is_retry
    @next = position
    @turns.derive(position).wake_all()
  }
}

fn Gates.is_next(self, ticket: Ticket) -> Bool { @by_rank[ticket.rank].next == ticket.position }

fn Gates.open_call(edit self, ticket: Ticket) {
  edit gate = @by_rank[ticket.rank]
  if gate.next != ticket.position { panic("a chip only calls in its turn") }
  gate.next = none
  gate.open_calls += 1
  gate.choose_next()
}

fn Gates.end_call(edit self, ticket: Ticket) {
  edit gate = @by_rank[ticket.rank]
  gate.open_calls -= 1
  gate.choose_next()
}

fn Gates.queue_retry(edit self, ticket: Ticket) {
  edit gate = @by_rank[ticket.rank]
  gate.retries.push_back(ticket.position)
  gate.choose_next()
}

fn Gates.withdraw(edit self, ticket: Ticket) {
  edit gate = @by_rank[ticket.rank]
  gate.withdrawn.add(ticket.position)
  if gate.next == ticket.position { gate.next = none }
  gate.choose_next()
}

fn Gates.hold(edit self, rank: Int, until: MonotonicTime, passes_deadline: Bool) {
  edit gate = @by_rank[rank]
  gate.held_until = max(gate.held_until, until)
  if not passes_deadline { return }

  gate.closing.wake_all()
  for position in gate.first_calls { gate.turns.derive(position).wake_all() }
  for position in gate.retries { gate.turns.derive(position).wake_all() }
}

fn Gates.held_until(self, rank: Int) -> MonotonicTime { @by_rank[rank].held_until }
fn Gates.closing_key(self, rank: Int) -> tasks.Notify { @by_rank[rank].closing }

fn Gates.turn_key(self, ticket: Ticket) -> tasks.Notify {
  @by_rank[ticket.rank].turns.derive(ticket.position)
}

// If this returns true, the chip has a place until `end_call`. If not, it gets no more turns.
pub fn Ticket.wait_for_first_call(self) -> Bool {
  starts_with_a_place(@position) or @wait_for_place()
}

// The same, for a retry. The chip holds no place during the delay.
pub fn Ticket.wait_for_retry(self, delay: Duration) -> Bool {
  if not @wait_out_hold(delay) { return false }
  Traffic.queue_retry(self)
  @wait_for_place()
}

pub fn Ticket.end_call(self) { Traffic.end_call(self) }

// The registry asked not to be called for this long.
pub fn Ticket.hold_for(self, wait: Duration) {
  Traffic.hold(@rank, Clock.monotonic() + wait, wait >= tasks.deadline_left())
}

pub fn Ticket.hold_left(self) -> Duration { max(Traffic.held_until(@rank) - Clock.monotonic(), 0s) }

// Nothing waits for a registry whose Retry-After passes the deadline.
fn Ticket.is_closed(self) -> Bool { @hold_left() >= tasks.deadline_left() }

fn Ticket.wait_for_place(self) -> Bool {
  has_place = Traffic.turn_key(self).wait_until(() => Traffic.is_next(self) or @is_closed())
    and @wait_out_hold(0s)
  if has_place { Traffic.open_call(self) } else { Traffic.withdraw(self) }
  has_place
}

// Returns false if it's canceled, or as soon as the wait would pass the deadline.
fn Ticket.wait_out_hold(self, at_least: Duration) -> Bool {
  var wait = max(at_least, @hold_left())
  while not tasks.is_canceled() and wait < tasks.deadline_left() {
    if wait == 0s { return true }
    _ = Traffic.closing_key(@rank).wait_until(wait, () => @is_closed())
    wait = @hold_left()  // Meanwhile, another call may have been told to wait longer.
  }

  false
}
