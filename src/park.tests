import ./train { Train }

test "every coaster is sound" { expect each(Coaster.all).course().is_sound() }

test "the tracks are level with each other on every stretch, and take different hills to it" {
  course = each(Coaster.all).course()
  expect course.stretches.size >= 3
  for stretch in course.stretches {
    expect course.red.ties[stretch.start..stretch.end]
      == course.blue.ties[stretch.start..stretch.end]
  }

  tie_count = course.red.ties.size
  expect course.stretches.sum(stretch => stretch.end - stretch.start) < tie_count / 6
  apart =
    List.filled_by(tie_count, tie => course.red.ties[tie].height - course.blue.ties[tie].height)
  expect apart.count(difference => difference.abs() > 1000) > tie_count / 2
}

test "both trains get home with no warning if nobody brakes" {
  course = each(Coaster.all).course()
  var rider = Train.new(each(course.red, course.blue), 0)
  while not rider.is_home() {
    expect not rider.is_short_of_energy()
    rider.release()
    rider.roll()
  }
}

test "each rider has one friend on the other train" {
  expect each(Coaster.all).seating().friends.sorted() == [0, 1, 2, 3, 4, 5]
}
