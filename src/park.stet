// The coasters that the player can choose from.
//
// The hills are tuned so that red, left alone, comes to each stretch early and too fast.
import ./course { Course, Section, SoundCourse }
import ./riders { Seat, Seating, seat_count }

pub table Coaster | title: Str        | blurb: Str {
  little_dippers  | "Little Dippers"  | "Three long stretches, and a lift before each."
  camelback_twins | "Camelback Twins" | "Two stretches to a lift, so keep some speed."
  midnight_gemini | "Midnight Gemini" | "Five short stretches, and hills that bite."
}

pub fn Coaster.seating(self) -> Seating {
  friends: [Seat; seat_count] = match self {
    :little_dippers => [2, 3, 0, 1, 4, 5]
    :camelback_twins => [1, 2, 0, 5, 3, 4]
    :midnight_gemini => [3, 0, 4, 1, 5, 2]
  }

  Seating { friends }
}

// Its soundness is checked on every call.
pub fn Coaster.course(self) -> SoundCourse {
  course = Course.new(match self {
    :little_dippers => little_dippers
    :camelback_twins => camelback_twins
    :midnight_gemini => midnight_gemini
  })

  SoundCourse(course)
}

const little_dippers: List<Section> = [
  :lift(40, 20, 18),
  :hills(40, 2, 9),
  :hills(35, 14, 10),
  :hills(35, 6, 2),
  :hills(35, 13, 13),
  :side_by_side(45),
  :hills(30, 3, 6),
  :hills(30, 10, 7),
  :hills(20, 6, 6),

  :lift(35, 22, 20),
  :hills(40, 3, 7),
  :hills(40, 19, 12),
  :hills(35, 2, 6),
  :hills(35, 15, 15),
  :side_by_side(45),
  :hills(30, 3, 7),
  :hills(35, 16, 11),
  :hills(30, 6, 6),

  :lift(35, 22, 20),
  :hills(40, 11, 2),
  :hills(35, 17, 11),
  :hills(35, 2, 14),
  :hills(35, 9, 4),
  :hills(35, 14, 14),
  :side_by_side(45),
  :hills(30, 2, 4),
  :hills(35, 15, 8),
  :hills(35, 2, 2),
  :station(15),
]

const camelback_twins: List<Section> = [
  :lift(40, 24, 22),
  :hills(45, 2, 8),
  :hills(35, 17, 15),
  :hills(30, 6, 2),
  :hills(35, 17, 17),
  :side_by_side(40),
  :hills(30, 3, 8),
  :hills(35, 18, 13),
  :hills(30, 2, 6),
  :hills(30, 13, 13),
  :side_by_side(40),
  :hills(30, 2, 4),
  :hills(35, 16, 10),
  :hills(30, 6, 6),

  :lift(35, 26, 23),
  :hills(45, 11, 3),
  :hills(35, 21, 11),
  :hills(35, 3, 17),
  :hills(30, 9, 5),
  :hills(35, 17, 17),
  :side_by_side(40),
  :hills(30, 8, 2),
  :hills(35, 16, 11),
  :hills(30, 2, 14),
  :hills(30, 9, 4),
  :hills(30, 12, 12),
  :side_by_side(40),
  :hills(30, 2, 6),
  :hills(35, 16, 9),
  :hills(35, 2, 2),
  :station(15),
]

const midnight_gemini: List<Section> = [
  :lift(40, 26, 23),
  :hills(45, 2, 9),
  :hills(40, 22, 18),
  :hills(35, 7, 2),
  :hills(35, 18, 18),
  :side_by_side(34),
  :hills(35, 3, 8),
  :hills(40, 21, 12),
  :hills(35, 6, 6),

  :lift(35, 26, 24),
  :hills(45, 11, 2),
  :hills(35, 19, 12),
  :hills(35, 2, 19),
  :hills(30, 11, 6),
  :hills(35, 18, 18),
  :side_by_side(34),
  :hills(30, 3, 12),
  :hills(35, 18, 14),
  :hills(30, 6, 2),
  :hills(35, 14, 14),
  :side_by_side(34),
  :hills(30, 2, 6),
  :hills(40, 18, 9),
  :hills(35, 6, 6),

  :lift(35, 26, 23),
  :hills(45, 2, 7),
  :hills(40, 22, 15),
  :hills(30, 10, 4),
  :hills(30, 17, 17),
  :side_by_side(34),
  :hills(30, 9, 3),
  :hills(40, 17, 13),
  :hills(35, 2, 14),
  :hills(25, 9, 5),
  :hills(30, 12, 12),
  :side_by_side(34),
  :hills(25, 2, 4),
  :hills(40, 16, 9),
  :hills(35, 2, 2),
  :station(15),
]
