// A week's bookings along a line of hours, with a bar for each person.
import ../navigation
import ../rules/bill { Bill }
import ../rules/booking { Meeting }
import ../rules/ledger
import ../rules/rebooking { is_needed }
import ../rules/schedule { BookedDay }
import ../rules/timeline { Stretch, Week }
import ../state
import ./words { clock, dollars, short_day, team, times }

pub view WeekChart(week: Week, hours: Stretch) {
  <div class="scroller">
    <div class="chart">
      <div class="day" aria-hidden="true">
        <span></span>
        <div class="hours">
          for minute in hours.start..hours.end by 60 { <small>{clock(minute % (24 * 60))}</small> }
        </div>
      </div>
      for day in week.days {
        is_weekend = day.date.weekday() > 5
        if is_weekend and day.meetings.is_empty() { continue }
        <DayLine day={day} hours={hours}/>
      }
    </div>
  </div>
  <p class="legend">
    <span><span class="swatch interpreting"></span>"An interpreter in class"</span>
    <span><span class="swatch captioning"></span>"A captioner in class"</span>
    <span><span class="swatch interpreting stay"></span>"Walking or waiting"</span>
    <span><span class="swatch paid"></span>"Minimum or rounding"</span>
    <span>"Select a booking to see how it's priced."</span>
  </p>
}

view DayLine(day: BookedDay, hours: Stretch) {
  <div class="day">
    <div class="two-lines date">
      <strong>{short_day(day.date)}</strong><small>{dollars(day.total())}</small>
    </div>
    <div class="track" style.background-size="{hours.percent(60)}% 100%">
      if state.plan.term.holiday_on(day.date) is some(holiday) {
        <p class="holiday">{holiday.name}</p>
      }
      for position, row in timeline.rows(day.bills, state.quote) key position {
        <div class="layers">
          for place, bill in row key place { <BookingBars bill={bill} day={day} hours={hours}/> }
        </div>
      }
      for meeting in day.meetings {
        if is_needed(meeting, day.verdicts) { continue }
        <ClassBlock meeting={meeting} day={day} within={hours}/>
      }
    </div>
  </div>
}

view BookingBars(bill: Bill, day: BookedDay, hours: Stretch) {
  live service = bill.booking.service
  live extent = timeline.extent(bill, state.quote)

  <Bar stretch={@extent} within={hours} class="booking {@service.name}">
    <button
      class="plain"
      aria-label={describe(bill, day)}
      data-tip={describe(bill, day)}
      on.click={navigation.open_date(day.date)}
    >
      for position, pay in bill.people key position {
        stay = pay.booked
        <span class="layers">
          <Bar
            stretch={timeline.paid_time(stay, @service, state.quote)}
            within={@extent}
            class="paid"
          />
          <Bar
            stretch={Stretch { start: stay.start(), end: stay.end() }}
            within={@extent}
            class="stay"
          />
          for meeting in stay.meetings {
            <ClassBlock meeting={meeting} day={day} within={@extent}/>
          }
        </span>
      }
    </button>
  </Bar>
}

fn describe(bill: Bill, day: BookedDay) -> Text {
  whole = bill.people[0].booked
  people = team(bill.people.size, bill.booking.service)
  "{ledger.title(whole.meetings, day.verdicts)}, {times(whole.start(), whole.end())}, {people}, {dollars(bill.total)}"
}

view ClassBlock(meeting: Meeting, day: BookedDay, within: Stretch) {
  live verdict = day.verdicts.get(meeting.course_id)

  <Bar
    stretch={Stretch { start: meeting.start, end: meeting.end }}
    within={within}
    class="meeting"
    data-verdict={@verdict}
  >
    <span>{meeting.name}</span>
    <small>{@verdict?.label else meeting.building}</small>
  </Bar>
}

view Bar(stretch: Stretch, within: Stretch, children: view(), ...span) {
  <span
    class="bar"
    style.margin-left="{within.percent(stretch.start - within.start)}%"
    style.width="{within.percent(stretch.end - stretch.start)}%"
    ...
  >
    children()
  </span>
}
