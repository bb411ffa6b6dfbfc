// Class meetings, the bookings that they share, and the people whom a booking brings.
import time
import ./campus { Place }
import ./course { Course, Minute, Service, minute_of, weekday_of }
import ./quote { Quote }

pub type TeamSize = Int where 1 <= it <= 2

// One meeting of a class. It has no date, so weekdays with the same classes are booked alike, as
// are Saturday and Sunday.
pub data Meeting {
  key course_id: Int,
  name: Text,
  student: Text,
  building: Text,
  place: Place,
  service: Service,
  is_weekend: Bool,
  start: Minute,
  end: Minute,
  people: TeamSize,
  needs_preparation: Bool,
} where start < end

pub fn team_size(course: Course, quote: Quote) -> TeamSize {
  is_over = quote.rates(course.service).pair_over is some(most) and course.minutes() > most
  if is_over or course.is_always_paired { 2 } else { 1 }
}

pub fn Meeting.of(course: Course, date: time.Date, quote: Quote) -> Meeting {
  spec length = minute_of(course.end) - minute_of(course.start)
  spec is_long = quote.rates(course.service).pair_over is some(limit) and length > limit
  claim result.people == if is_long or course.is_always_paired { 2 } else { 1 }
  claim result.start == minute_of(course.start) and result.end == minute_of(course.end)
  claim result.service == course.service and result.place == Place(course.building)
  claim result.course_id == course.id and result.needs_preparation == course.needs_preparation
  claim result.is_weekend == (weekday_of(date) is :saturday | :sunday)

  Meeting {
    course_id: course.id,
    name: course.name,
    student: course.student,
    building: course.building,
    place: Place(course.building),
    service: course.service,
    is_weekend: date.weekday() > 5,
    start: minute_of(course.start),
    end: minute_of(course.end),
    people: team_size(course, quote),
    needs_preparation: course.needs_preparation,
  }
}

// One order to the agency, for one or more classes on a day.
pub data Booking {
  service: Service,
  is_weekend: Bool,
  meetings: List<Meeting>,
  // These were in it when it was made, and have left it since they were canceled in time.
  canceled: List<Meeting> = [],
}

// One person's part of a booking. They stay from its first class to its last. They'd also have had
// the `canceled` classes.
pub data Stay { meetings: List<Meeting>, canceled: List<Meeting> = [] }

pub fn Booking.of(meeting: Meeting) -> Booking {
  claim result.service == meeting.service and result.meetings == [meeting]
  claim result.is_weekend == meeting.is_weekend and result.canceled.is_empty()

  Booking { service: meeting.service, is_weekend: meeting.is_weekend, meetings: [meeting] }
}

// The first person takes every class, and the second takes only those that need two.
pub fn Booking.stays(self) -> List<Stay> {
  // Each class gets just as many people as it needs.
  claim every meeting: Meeting {
    result.count(stay => stay.meetings.has(meeting))
      == if @meetings.has(meeting) { meeting.people } else { 0 }
  }

  first = Stay { meetings: @meetings, canceled: @canceled }
  second = Stay {
    meetings: @meetings.filter(meeting => meeting.people == 2),
    canceled: @canceled.filter(meeting => meeting.people == 2),
  }

  if second.meetings.is_empty() { [first] } else { [first, second] }
}

pub fn Stay.including(self, meeting: Meeting) -> Stay {
  Stay { meetings: if @meetings.has(meeting) { @meetings } else { @meetings + [meeting] } }
}

pub fn Stay.start(self) -> Minute {
  claim every meeting in @meetings { result <= meeting.start }
  claim if @meetings.is_empty() {
    result == 0
  } else {
    any first in @meetings { result == first.start }
  }

  @meetings.min_by(meeting => meeting.start)?.start else 0
}

pub fn Stay.end(self) -> Minute {
  claim every meeting in @meetings { meeting.end <= result }
  claim if @meetings.is_empty() {
    result == 0
  } else {
    any last in @meetings { result == last.end }
  }

  @meetings.max_by(meeting => meeting.end)?.end else 0
}

pub fn Stay.minutes(self) -> Minute { @end() - @start() }

pub fn Stay.class_minutes(self) -> Int { @meetings.sum(meeting => meeting.end - meeting.start) }
