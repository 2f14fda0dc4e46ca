// Works out when each bottle of a delivery expires.
import ./bottles { Bottle, Kind, Name }
import ./refusal { Refusal }

// The tests that the lab runs, each with its holding time.
pub type HoldingTimes = Map<Name, Duration>

// One line of a delivery.
pub data Arrival { kind: Kind, label: Name, test: Name, collected: Moment }

pub fn Arrival.to_bottle(self, holding_times: HoldingTimes, now: Moment) -> Bottle {
  claim succeeds == (holding_times.has(@test) and @collected <= now)
  claim if succeeds {
    result == Bottle {
      label: @label,
      kind: @kind,
      test: @test,
      expires: @collected + holding_times[@test],
    }
  }

  holding_time = holding_times.get(@test) else fail Refusal.unknown_test(@test)

  // A mistyped date or time zone would otherwise keep a sample in the queue after it had lapsed.
  if @collected > now { fail Refusal.collected_in_future(@label) }
  Bottle { label: @label, kind: @kind, test: @test, expires: @collected + holding_time }
}
