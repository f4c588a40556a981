import sim

// Runs a task for each chip at one registry's gate, with a deadline of 10 s.
fn for_each_chip<T>(chip_count: Size, act: concurrent fn(Ticket) -> T) -> List<T> {
  sim.set_max_delay(0ms)
  tasks.limit_waits(10s, () => {
    tasks.map_index(chip_count, position => act(Ticket { rank: 0, position }))
  })
}

fn Ticket.call_for(self, time: Duration) {
  _ = tasks.sleep(time)
  @end_call()
}

fn seconds_gone() -> Int { (10s - tasks.deadline_left()).seconds() }

test "first calls go eight at a time in the list's order, even if the last chips come first"
    with Traffic = Gates.new(1, 20) {
  starts = for_each_chip(20, ticket => {
    _ = tasks.sleep(1ms * (20 - ticket.position))
    expect ticket.wait_for_first_call()
    start = seconds_gone()
    ticket.call_for(1s)
    start
  })

  expect starts == List.filled_by(20, position => position / 8)
}

test "a place that's freed by the deadline goes to nobody" with Traffic = Gates.new(1, 20) {
  were_asked = for_each_chip(20, ticket => {
    has_place = ticket.wait_for_first_call()
    if has_place { ticket.call_for(1h) }
    has_place
  })

  expect were_asked == List.filled_by(20, position => position < 8)
}

test "only the first chip has a place when there's no time at all" with Traffic = Gates.new(1, 3) {
  had_places = for_each_chip(3, ticket => tasks.limit_waits(0s, () => ticket.wait_for_first_call()))
  expect had_places == [true, false, false]
}

test "a chip that's canceled while it waits is passed over" with Traffic = Gates.new(1, 20) {
  _ = for_each_chip(20, ticket => {
    is_impatient = 8 <= ticket.position < 19
    has_place =
      tasks.limit_waits(if is_impatient { 1s } else { forever }, () => ticket.wait_for_first_call())
    expect has_place != is_impatient and seconds_gone() <= 2
    if has_place { ticket.call_for(2s) }
    has_place
  })
}

test "retries and first calls share the places" with Traffic = Gates.new(1, 1000) {
  call_counts = for_each_chip(1000, ticket => {
    var count = 0, has_place = ticket.wait_for_first_call()
    while has_place {
      count += 1
      ticket.call_for(1010ms)
      has_place = ticket.wait_for_retry(100ms)
    }

    count
  })

  // There are ten rounds of eight calls. From the third on, half of them are retries.
  expect call_counts.sum() == 80
  expect call_counts.count(count => count > 0) == 2 * 8 + 8 * 4
}

test "a hold delays first calls and retries, and nothing waits for one that passes the deadline"
    with Traffic = Gates.new(1, 12) {
  (hold, expected) = each((3s, (true, 4)), (9s, (false, 1)))
  endings = for_each_chip(12, ticket => {
    var has_place = ticket.wait_for_first_call()
    if ticket.position < 8 {
      _ = tasks.sleep(1s)
      if ticket.position == 0 { ticket.hold_for(2s) }
      ticket.call_for(100ms)

      // The others are already waiting for the shorter hold.
      if ticket.position == 0 and tasks.sleep(100ms) is :woke { ticket.hold_for(hold) }
      has_place = ticket.wait_for_retry(100ms)
    }

    if has_place { ticket.end_call() }
    (has_place, seconds_gone())
  })

  expect endings == List.filled(12, expected)
}
