// Why riding the same presses again comes to the same moment.
part of recording

proof fn later_presses_change_nothing(start: Ride, all: Presses, left: Presses, now: Int) {
  require every tick in 0..now { left.get(tick) == all.get(tick) }
  claim every tick in 0..=now {
    identical(unbroken(start, left, tick), unbroken(start, all, tick))
  }

  decreases now

  if now > 0 { later_presses_change_nothing(start, all, left, now - 1) }
}

proof fn was_not_over(start: Ride, presses: Presses, sooner: Int, later: Int) {
  require sooner >= 0 and unbroken(start, presses, later) is not none
  claim if sooner < later {
    unbroken(start, presses, sooner) is some(then) and not then.is_over()
  }

  decreases later

  if sooner + 1 < later { was_not_over(start, presses, sooner, later - 1) }
}
