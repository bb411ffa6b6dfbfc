# Interpreter Hours for a Term

A page for a disability services coordinator who has to cost a term's sign language interpreting and captioning before signing an agency's quote. It expands classes into bookings, and prices their minimums, second interpreters, preparation, travel and cancellations.

It has no server. What you enter stays in your browser, and **File → Save a copy** keeps it in a file. It's written in Stet, whose pages are experimental, and it has been tried only in Chromium.

## Using it

Run `stet run --watch`, and open the address that it prints. The first visit shows a made-up term. Choose **Start your own term**, and then:

1. **Agency terms:** enter a quote. Add others to see what the same term would cost under each.
2. **Calendar:** mark the holidays and breaks.
3. **Classes:** add each class by its pattern, and time any long walks between buildings.
4. **Estimate:** open a month into its dates, and a date into its arithmetic. Type in an invoice's amount to see the difference. Print gives the totals and whichever months are open, and CSV gives every line.
5. **Week by week** draws who is booked when. **Cancellations** prices one before you save it.

## Where the brief is silent

These are the page's own choices, so check them against your agency's contract.

- The minimum is charged once for each person in a booking, so a pair pays two.
- The second person comes only from the first class that needs two until the last that does, and has their own preparation and travel. It's a class's length that calls for two, and not a booking's.
- A booking is paid from the start of its first class to the end of its last, including the breaks. Within the minimum it costs the minimum, and beyond that it's rounded up. Preparation and travel are extra.
- Different students' classes may share a booking. Interpreting and captioning never do. Enter a class that two students attend just once.
- Exactly enough notice is enough. Notice is counted on the campus's clocks, so a clock change is ignored. Weekends can be left out of it, but campus holidays count.
- A late cancellation is charged the quote's percentage of the time and preparation that it frees, and no travel. Word that comes after a class has begun is a no-show, which is billed in full.
- After each cancellation in time, the day is booked afresh. That can cost more, as when the class linked two others. So the cheapest of the ways that the day has been booked is the one that stands, without the canceled classes, even if that leaves a longer break than the agency usually allows.
- Amounts are in dollars, and each charge is rounded to the cent. There are no evening or weekend rates. A term is at most a year, and a class can't run past midnight.

## The rules that it keeps

These are proved of every day in the term, for any classes and any quote:

- **Every class meeting is booked just the people that it needs.** That's two if it's longer than the agency's limit or is marked as needing two, and otherwise one.
- **Classes share a booking only if there's time to walk** between every two of them.
- **The minimum applies once to a booking,** for each person in it, however many classes it has. So does travel.
- **A cancellation with enough notice costs nothing.** The class is in no booking.
- No class meets on a holiday or outside its dates, and a weekly class misses no other day.

These are proved of the functions that book one day. That the term passes their answers on unchanged is only tested.

- Before any cancellation, classes share a booking only if the agency allows it and it's cheaper than a booking for each. No two bookings are left apart if one could follow on from the other for less.
- A day with cancellations, late or not, never costs more than if its classes had all gone ahead.
- Nor does it cost more than if those that were canceled in time had never been on the timetable.

The proofs cover calls that return, and don't rule out a panic. [promises.stet](site/src/rules/promises.stet) states what holds of every day, and [tariff.stet](site/src/rules/tariff.stet) has the prices as formulas.

These are only tested:

- Looking up the walk between two buildings, finding a date's weekday, and counting alternate weeks.
- Finding a meeting's cancellation, and turning dates and times into minutes. Judging the notice from those is proved.
- That a day gets the cheapest grouping of all, which is compared with trying every grouping of six classes. With more than six of one service in a day, the search may miss the very cheapest, though the rules above still hold.
- That each further cancellation in time never raises the total.
- Adding the bills up by month and by purpose, the cancellation form's preview, the CSV, saving and undo, and all that the page shows.

## The code

- site/src/rules/ has the rules, with no vars or views. Start at schedule.stet.
- site/src/state.stet keeps the plan and its undo history, and site/src/views/ draws it.
- `stet prove --thorough` and `stet test --thorough --scripts` check it.

The page uses Stet's look, icons, data tables, dialogs, tabs, menus, toasts, tooltips, combobox, uploads and undo. It leaves data_table's `GroupedTable`, since a month's heading has a chart, and opens onto an invoice field as well as rows.
