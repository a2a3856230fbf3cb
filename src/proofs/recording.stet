// Why riding the same presses again comes to the same moment.
part of recording

proof fn later_presses_change_nothing(start: Ride, all: Presses, left: Presses, now: Int) {
  require every tick in 0..now { left.get(tick) == all.get(tick) }
  claim every tick in 0..=now {
    identical(unbroken(start, left, tick), unbroken(start, all, tick))
  }

  decreases now

  if now > 0 { later_presses_change_nothing(start, all, left, now - 1) }
}

proof fn was_not_over(start: Ride, presses: Presses, sooner: Int, later: Int) {
  require sooner >= 0 and unbroken(start, presses, later) is not none
  claim if sooner < later {
    unbroken(start, presses, sooner) is some(then) and not then.is_over()
  }

  decreases later

  if sooner + 1 < later { was_not_over(start, presses, sooner, later - 1) }
}

// They differ only in how long the brake will stay on.
spec fn are_alike(one: Ride, other: Ride) -> Bool {
  identical(one.after_press(:full), other.after_press(:full))
}

// A light tap does what any one tick of a longer press does.
proof fn brakes_alike(tapped: Ride, held: Ride) {
  require are_alike(tapped, held) and held.brake_ticks_left > 0
  claim match (tapped.after_press(:light).after_tick(), held.after_tick()) {
    (some(one), some(other)) => are_alike(one, other)
    (one, other) => one is none and other is none
  }
}
