// Which deposit each core takes, among one dealer's in one family. Only the day that a core arrived
// comes in here, so neither its grade nor the day of its inspection can affect the answer.
import sql { Row }
import time { Date }

// The days on which a deposit's core may arrive. Both ends count.
pub data Window is Row { sold_on: Date, expires_on: Date }

fn Window.includes(self, day: Date) -> Bool { @sold_on <= day and day <= @expires_on }

spec fn is_in_time(arrived_on: Date, window: Window) -> Bool {
  not (arrived_on < window.sold_on) and not (window.expires_on < arrived_on)
}

// Returns the position of the free deposit that's nearest expiry. Of a tie, it's the first.
fn nearest_expiry(arrived_on: Date, deposits: [Window], is_taken: [Bool]) -> Size? {
  require is_taken.size == deposits.size
  claim if result is some(at) {
    at < deposits.size and not is_taken[at] and is_in_time(arrived_on, deposits[at])
  }

  claim every other in 0..deposits.size {
    if not is_taken[other] and is_in_time(arrived_on, deposits[other]) {
      result is some(at) and deposits[at].expires_on <= deposits[other].expires_on
    }
  }

  claim if result is some(at) {
    every other in 0..at {
      if not is_taken[other] and is_in_time(arrived_on, deposits[other]) {
        deposits[at].expires_on < deposits[other].expires_on
      }
    }
  }

  var nearest: Size? = none
  for at, deposit in deposits {
    if is_taken[at] or not deposit.includes(arrived_on) { continue }
    if nearest is some(best) and deposits[best].expires_on <= deposit.expires_on { continue }
    nearest = at
  }

  nearest
}

// Returns the position of the deposit that each core takes, or none if there's none left for it.
// Cores choose in the order given, which should be the order of their arrival.
pub fn assign(arrivals: [Date], deposits: [Window]) -> List<Size?> {
  claim result.size == arrivals.size

  // A core only takes a deposit that it arrived in time for.
  claim every core in 0..result.size {
    if result[core] is some(at) {
      at < deposits.size and is_in_time(arrivals[core], deposits[at])
    }
  }

  // No two cores take the same deposit.
  claim every core in 0..result.size {
    every earlier in 0..core { result[core] is none or result[earlier] != result[core] }
  }

  // If a deposit was still open for a core, that core gets one, which expires no later.
  claim every core in 0..result.size {
    every open in 0..deposits.size {
      if is_in_time(arrivals[core], deposits[open]) and not result[..core].has(some(open)) {
        result[core] is some(at) and deposits[at].expires_on <= deposits[open].expires_on
      }
    }
  }

  // Of deposits that expire on the same day, it's the first.
  claim every core in 0..result.size {
    if result[core] is some(at) {
      every open in 0..at {
        if is_in_time(arrivals[core], deposits[open]) and not result[..core].has(some(open)) {
          deposits[at].expires_on < deposits[open].expires_on
        }
      }
    }
  }

  // A dealer never loses a deposit while a core that was in time for it goes without one.
  claim every core in 0..result.size {
    every open in 0..deposits.size {
      if result[core] is none and is_in_time(arrivals[core], deposits[open]) {
        result.has(some(open))
      }
    }
  }

  var is_taken = List.filled(deposits.size, false), chosen = List<Size?>()
  for arrived_on in arrivals {
    invariant every at in 0..deposits.size { is_taken[at] == chosen.has(some(at)) }

    nearest = nearest_expiry(arrived_on, deposits, is_taken)
    if nearest is some(at) { is_taken[at] = true }
    chosen.push(nearest)
  }

  chosen
}
