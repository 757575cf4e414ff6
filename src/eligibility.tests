import ./timetable { Crew }
import ./workers { PastCrew, Terms }

fn hours(from: Int, to: Int) -> Span { Span { start: from * 60, end: to * 60 } }

fn welder(crew: Crew = :day) -> Worker {
  Worker {
    seniority: 0,
    crew,
    terms: Terms { stations: ["weld"], cap_minutes: 480, rest_minutes: 660 },
  }
}

// The plant works for one day, from hour 6 to hour 30.
fn posting(from: Int, to: Int) -> Posting {
  shifts = Crew.all.map(crew => Shift { crew, hours: hours(6 + 8 * Int(crew), 14 + 8 * Int(crew)) })
  Posting {
    hours: hours(from, to),
    needs: [],
    crew: none,
    answer_minutes: 60,
    shifts,
    posted_by: "",
  }
}

test "each crew is held to its own shift" {
  expect obstacle(welder(:day), posting(14, 18), "weld", []) is none
  expect obstacle(welder(:evening), posting(14, 18), "weld", []) == :on_duty
  expect obstacle(welder(:night), posting(14, 18), "weld", []) == :rest
}

test "overtime counts toward the cap, and regular shifts don't" {
  expect obstacle(welder(), posting(14, 18), "weld", [hours(50, 54)]) is none
  expect obstacle(welder(), posting(14, 18), "weld", [hours(50, 55)]) == :cap
}

test "a worker has to be here, in the crew and qualified" {
  expect obstacle(welder(), posting(14, 18), "paint", []) == :unqualified
  expect obstacle(welder(), Posting { ..posting(14, 18), crew: :night }, "weld", []) == :other_crew
  expect obstacle(Worker { ..welder(), has_left: true }, posting(14, 18), "weld", []) == :has_left

  var away = welder()
  away.terms.leave = [hours(17, 40)]
  expect obstacle(away, posting(14, 18), "weld", []) == :on_leave
  expect obstacle(away, posting(14, 17), "weld", []) is none
}

test "after a transfer, the old crew's last shift still counts, and the new crew's past ones don't" {
  from_night = Worker { ..welder(:day), past_crews: [PastCrew { crew: :night, until: 31 * 60 }] }
  expect obstacle(from_night, posting(36, 40), "weld", []) == :rest

  to_night = Worker { ..welder(:night), past_crews: [PastCrew { crew: :day, until: 31 * 60 }] }
  expect obstacle(to_night, posting(36, 40), "weld", []) is none
}
