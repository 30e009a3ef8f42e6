import packetrepair { Code, Sender }

// How each payload fared, and the tick on which that was reported.
data Report { was_intact: Bool, tick: Int }

data Outcome { reports: Map<Int, Report> = Map(), too_old: Int = 0 }

fn Outcome.add(edit self, event: Event, tick: Int) {
  (first, count) = match event {
    :intact(n, _) => (n, 1)
    :repaired(_, _) => panic("no packet was lost")
    :missing(gap) => (gap.first, gap.count)
  }

  for n in first..first + count {
    @reports[n] = Report { was_intact: event is :intact(_, _), tick }
  }
}

fn Outcome.missing(self) -> List<Int> {
  @reports.filter_map((n, report) => if report.was_intact { none } else { n })
}

// Packet n arrives just before tick `times[n]`, and the times are in order.
fn listen(code: Code, times: [Int]) -> Outcome {
  var sender = Sender.new(code, 1), receiver = Receiver.new(code, 1)
  var timer = Timer.new(), outcome = Outcome {}, tick = 0
  for time in times {
    while tick < time {
      timer.tick(edit receiver, event => outcome.add(event, tick))
      tick += 1
    }

    receiver.receive(sender.send("force"), event => outcome.add(event, tick))
  }

  for n in 0..times.size { expect outcome.reports.has(n) }
  Outcome { ..outcome, too_old: receiver.too_old }
}

test "a pause of 10 ticks costs 6 packets, and no more" {
  outcome = listen(Code.new(2, 4, 11), List.filled_by(1000, n => if n < 100 { n } else { n + 10 }))
  expect outcome.missing() == [100, 101, 102, 103, 104, 105] and outcome.too_old == 6
}
