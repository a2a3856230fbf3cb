// How light taps compare with a full press.
part of ride

// **Three light taps make one.**
pub proof fn three_light_taps_make_one(before: Ride) {
  claim if before.after_press(:full).after_tick() is some(full_1)
      and full_1.after_tick() is some(full_2)
      and full_2.after_tick() is some(full_3) {
    before.after_press(:light).after_tick() is some(light_1)
      and light_1.after_press(:light).after_tick() is some(light_2)
      and light_2.after_press(:light).after_tick() is some(light_3)
      and are_alike(light_1, full_1)
      and are_alike(light_2, full_2)
      and identical(light_3, full_3)
  }

  brakes_alike(before, before.after_press(:full))  // The same goes for the next two ticks.
}

// They differ only in how long the brake will stay on.
spec fn are_alike(one: Ride, other: Ride) -> Bool {
  identical(one.after_press(:full), other.after_press(:full))
}

// A light tap does what any one tick of a longer press does.
proof fn brakes_alike(tapped: Ride, held: Ride) {
  require are_alike(tapped, held) and held.brake_ticks_left > 0
  claim match (tapped.after_press(:light).after_tick(), held.after_tick()) {
    (some(one), some(other)) => are_alike(one, other)
    (one, other) => one is none and other is none
  }
}
