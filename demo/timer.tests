import packetrepair { Code, Sender }
import random

// How each payload fared, and the tick on which that was reported.
data Report { was_intact: Bool, tick: Int }

data Outcome { reports: Map<Int, Report> = Map(), too_old: Int = 0 }

fn Outcome.add(edit self, event: Event, tick: Int) {
  (first, count) = match event {
    :intact(n, _) => (n, 1)
    :repaired(_, _) => panic("no packet was lost")
    :missing(gap) => (gap.first, gap.count)
  }

  for n in first..first + count {
    @reports[n] = Report { was_intact: event is :intact(_, _), tick }
  }
}

fn Outcome.missing(self) -> List<Int> {
  @reports.filter_map((n, report) => if report.was_intact { none } else { n })
}

// Packet n arrives just before tick `times[n]`, and the times are in order.
fn listen(code: Code, times: [Int]) -> Outcome {
  var sender = Sender.new(code, 1), receiver = Receiver.new(code, 1)
  var timer = Timer.new(), outcome = Outcome {}, tick = 0
  for time in times {
    while tick < time {
      timer.tick(edit receiver, event => outcome.add(event, tick))
      tick += 1
    }

    receiver.receive(sender.send("force"), event => outcome.add(event, tick))
  }

  for n in 0..times.size { expect outcome.reports.has(n) }
  Outcome { ..outcome, too_old: receiver.too_old }
}

test "a pause of 10 ticks costs 6 packets, and no more" {
  outcome = listen(Code.new(2, 4, 11), List.filled_by(1000, n => if n < 100 { n } else { n + 10 }))
  expect outcome.missing() == [100, 101, 102, 103, 104, 105] and outcome.too_old == 6
}

// Each pause is over before the next, and the first packet may be a long time coming.
test "any pause costs only as many packets as it outlasts the delay by" (seed: u32) {
  var rng = random.new(seed)
  delay = 1 + rng.below(70)
  var times: List<Int> = [rng.below(200)], overdue = List<(Int, Int)>()
  for _ in 0..3 {
    (pause, last_time) = (rng.below(3 * delay), times[times.size - 1])
    for i in 0..pause - delay { overdue.push((times.size + i, last_time + 1 + i + delay)) }
    for i in 0..=pause + rng.below(20) { times.push(last_time + 1 + pause + i) }
  }

  // Each of those is reported in the silence, as its deadline passes.
  outcome = listen(Code.new(1 + rng.below(delay), delay, 11), times)
  expect outcome.missing().map(n => (n, outcome.reports[n].tick)) == overdue
  expect outcome.too_old == overdue.size
}

test "a cab whose clock runs fast or slow loses nothing" {
  ticks_per_100 = each(50, 98, 100, 102, 200)
  outcome = listen(Code.new(2, 4, 11), List.filled_by(1000, n => n * ticks_per_100 / 100))
  expect outcome.missing().is_empty() and outcome.too_old == 0
}

test "the timer reports an outage's losses as their deadlines pass, and costs no repair" {
  code = Code.new(2, 4, 11)
  var sender = Sender.new(code, 1), receiver = Receiver.new(code, 1), timer = Timer.new()
  var intact = 0, log = List<Text>()
  for now in 0..60 {
    packet = sender.send("force")
    if now is not 10 | 11 | 30..=39 {
      receiver.receive(packet, event => {
        if event is :intact(_, _) {
          intact += 1
        } else {
          log.push("packet {now}: {describe(event)}")
        }
      })
    }

    timer.tick(edit receiver, event => log.push("tick {now}: {describe(event)}"))
  }

  expect log
    == ["packet 14: repaired 10", "packet 15: repaired 11"]
      + List.filled_by(6, i => "tick {34 + i}: 1 missing from {30 + i}")
      + List.filled_by(4, i => "packet {40 + i}: 1 missing from {36 + i}")
  expect intact == 48 and receiver.too_old == 0
}

fn describe(event: Event) -> Text {
  match event {
    :intact(n, _) => "intact {n}"
    :repaired(n, _) => "repaired {n}"
    :missing(gap) => "{gap.count} missing from {gap.first}"
  }
}
