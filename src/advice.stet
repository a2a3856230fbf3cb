// What the dashboard advises the player to do. The claims are about which advice is chosen, so its
// words can be changed freely.
import ./forecast { Meeting, Outlook }
import ./reach { are_speeds_close }
import ./ride { Ride }
import ./riders { Pair, Seating, seat_count }
import ./warning

pub type Advice =
  | stalled
  | on_lift
  // These are for when the forecast has no meeting.
  | stall_before_stretch
  | stall_before_chain
  | lift_is_next
  | home_is_next
  // The rest are about a meeting.
  | lined_up(friends: List<Pair>)
  | far_ahead
  | far_behind
  | only_others_left
  | stretch_is_over
  | all_friends_met
  | speeds_match
  | too_slow
  | too_fast

pub fn choose(current: Ride, outlook: Outlook) -> Advice {
  // **Honest advice.** The claims on `forecast.outlook` say that a meeting's pairs come true.
  claim if result is :stretch_is_over { outlook is :meeting(meeting) and meeting.pairs.is_empty() }
  claim if result is :only_others_left {
    outlook is :meeting(meeting)
      and not meeting.pairs.is_empty()
      and every pair in meeting.pairs { not current.coaster.seating().are_friends(pair) }
  }

  if current.red.is_stalled() { return :stalled }
  if current.red.is_on_lift() and not current.red.is_in_station() { return :on_lift }

  match outlook {
    :meeting(meeting) => choose_for_meeting(current, meeting)
    :stall => :stall_before_stretch
    :lift | :home if warning.is_on(current) => :stall_before_chain
    :lift => :lift_is_next
    :home => :home_is_next
  }
}

fn choose_for_meeting(current: Ride, meeting: Meeting) -> Advice {
  seating = current.coaster.seating()
  friends = meeting.pairs.filter(pair => seating.are_friends(pair))
  if not friends.is_empty() { return :lined_up(friends) }

  match meeting.faster_by {
    none if meeting.ticks_away == 0 and meeting.pairs.is_empty() => :stretch_is_over
    none if meeting.ticks_away == 0 => :only_others_left
    none if meeting.first_gap > 0 => :far_ahead
    none => :far_behind
    some(_) if current.friends_met() == seat_count => :all_friends_met
    some(difference) if are_speeds_close(difference) => :speeds_match
    some(difference) if difference < 0 => :too_slow
    some(_) => :too_fast
  }
}

pub fn Advice.words(self, seating: Seating) -> Text {
  match self {
    :stalled => "Back and forth. The crew is on its way."
    :on_lift => "The brake works once you leave the lift."
    :stall_before_stretch => "You won't make it to the next stretch."
    :stall_before_chain => "That was too much brake."
    :lift_is_next => "No more stretches before the lift. Keep your speed."
    :home_is_next => "That was the last stretch. Coast home."
    :lined_up(friends) => "♥ Lined up: {friends.map(pair => seating.names(pair)).join(", ")} ♥"
    :far_ahead => "Far ahead. Brake!"
    :far_behind => "Far behind. Keep off the brake."
    :only_others_left => "No new friends, but more hands to slap."
    :stretch_is_over => "That's it for this stretch."
    :all_friends_met => "All the friends have met. Other pairs still score 10."
    :speeds_match => "The speeds match, but no new friends line up."
    :too_slow => "Too slow for friends. Keep off the brake."
    :too_fast => "Too fast for friends. Brake early to drop back, or late to keep your place."
  }
}
