// Why a class that's in one booking gets just one team.
import ./bill { Bill }
import ./booking { Booking, Meeting }
import ./joining { times_booked }
import ./promises { people_booked }

pub proof fn one_booking_brings_one_team(meeting: Meeting, bookings: [Booking], bills: [Bill]) {
  require times_booked(meeting, bookings) <= 1 and bills.size == bookings.size
  require every i in 0..bills.size {
    bills[i].people.count(pay => pay.booked.meetings.has(meeting))
      == if bookings[i].meetings.has(meeting) { meeting.people } else { 0 }
  }

  claim people_booked(meeting, bills)
    == if times_booked(meeting, bookings) == 1 { meeting.people } else { 0 }

  if bills.size > 0 {
    one_booking_brings_one_team(meeting, bookings[1..], bills[1..])
  }
}
