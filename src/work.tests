import ./helpers { room, stay_in, suite }
import ./jobs { Repeat, Rule, Scope, Timing }

fn job_with(timing: Timing, take scope: Scope = :everywhere) -> Job {
  Job { id: 0, name: "Job", rules: [Rule { timing, scope }] }
}

fn describe(stay: Stay, tasks: [Task]) -> Text {
  tasks.map(task => "{task.day} {stay.legs[task.leg].room.name} {task.reason.name}").join(", ")
}

test "the night count and a shift follow the guest to a new room" {
  var stay = stay_in(101, 10, 21)
  stay.decline(0, 13)
  stay.move(14, room(102), 2)
  stay.move(18, room(301), 3)
  expect describe(stay, repeats(stay, job_with(:repeating(Repeat { nights: 3 })), DaysOff(), 21))
    == "13 101 declined, 14 102 catch_up, 17 102 repeat, 20 301 repeat"
}

test "declining one job doesn't shift another" {
  var stay = stay_in(101, 10, 14)
  stay.decline(1, 12)
  expect describe(stay, repeats(stay, job_with(:repeating(Repeat { nights: 2 })), DaysOff(), 14))
    == "12 101 repeat, 14 101 repeat"
}

test "a job for suites is due only while the guest is in one" {
  var stay = stay_in(101, 10, 16)
  stay.move(12, room(301), 2)
  stay.move(14, room(102), 3)
  expect describe(
    stay,
    repeats(stay, job_with(:repeating(Repeat { nights: 1 }), :only([suite])), DaysOff(), 16),
  ) == "12 301 repeat, 13 301 repeat"
}

test "every room that's left gets its checkout jobs, whatever was declined" {
  var stay = stay_in(101, 10, 15)
  stay.move(10, room(301), 2)
  stay.move(12, room(102), 3)
  stay.decline(0, 15)
  expect describe(stay, checkouts(stay, job_with(:at_checkout)))
    == "10 101 move_out, 12 301 move_out, 15 102 checkout"
  expect describe(stay, checkouts(stay, job_with(:at_checkout, :only([suite]))))
    == "12 301 move_out"
}
