// Which sequences of events are possible for one cow. A history here may be in any order.
import ./events { Event }
import ./farm { Limits }

// Says whether two different events can't both have happened.
pub fn clash(a: Event, b: Event, limits: Limits) -> Bool {
  a != b and (rules_out(a, b, limits) or rules_out(b, a, limits))
}

fn rules_out(first: Event, second: Event, limits: Limits) -> Bool {
  gap = first.days_until(second)
  if gap < 0 { return false }

  match (first.what, second.what) {
    (:calved, :calved) => gap < limits.shortest_gestation
    (:calved, :bred(_)) => gap < limits.calving_to_breeding
    (:calved, :pregnant) => gap < limits.calving_to_breeding + limits.breeding_to_check
    (:open, :calved) => 0 < gap <= limits.shortest_gestation - limits.breeding_to_check
    (:pregnant, :open) | (:open, :pregnant) | (:bred(_), :bred(_)) => gap <= limits.same_event
    (:moved(_), :moved(_)) => gap == 0
    else => false
  }
}

// Says whether `later` shows that the cow is no longer carrying a calf from this breeding. A check
// that comes too soon to find the calf shows nothing.
pub fn ends_pregnancy(breeding: Event, later: Event, limits: Limits) -> Bool {
  match later.what {
    :calved => breeding.days_until(later) > 0
    :open => is_check_of(breeding, later, limits)
    :bred(_) | :pregnant | :moved(_) => false
  }
}

pub fn is_check_of(breeding: Event, later: Event, limits: Limits) -> Bool {
  later.is_check()
    and later.order() > breeding.order()
    and breeding.days_until(later) >= limits.breeding_to_check
}

// Says whether this is a calving or a pregnancy that no breeding in the history can explain.
pub fn lacks_breeding(event: Event, history: [Event], limits: Limits) -> Bool {
  fewest_days: Int = match event.what {
    :calved => limits.shortest_gestation
    :pregnant => limits.breeding_to_check
    :bred(_) | :open | :moved(_) => return false
  }

  // A cow may already be pregnant when her history begins.
  earlier = history.filter(other => other.order() < event.order())
  if not earlier.any(other => other.what is :calved | :bred(_) | :open) { return false }

  not earlier.any(breeding => {
    breeding.what is :bred(_)
      and fewest_days <= breeding.days_until(event) <= limits.longest_gestation
      and not earlier.any(other => ends_pregnancy(breeding, other, limits))
  })
}

// Returns the cow's latest breeding if her last check, just before it, found her pregnant. That's
// possible, since she may have lost the calf, but it's also how a wrong tag looks.
pub fn breeding_while_pregnant(history: [Event]) -> Event? {
  cycle = history.filter(event => event.what is not :moved(_)).sorted_by(event => event.order())
  [.., previous, latest] = cycle else return none
  if previous.what is :pregnant and latest.what is :bred(_) { latest } else { none }
}
