# Interpreter Hours for a Term

This page is for a disability services coordinator who has to cost a term's sign language interpreting and captioning before signing an agency's quote. She enters the classes and the agency's terms. The page turns them into bookings, prices each one, and gives monthly totals to check against invoices.

It has no server. What you save stays in your browser, even if that crashes, and **File → Save a copy** keeps it in a file. It's written in Stet, whose pages are experimental, and it has been tried only in Chromium.

## Costing a term

Run `stet run --watch`, and open the address that it prints. The first visit shows a made-up term. From there, these steps cost two weeks of your own.

1. Choose **Start your own term**. Name it Winter, and have it run from January 18 to January 29, 2027.
2. **Agency terms** is where you enter quotes, read their terms back in sentences, and compare their totals. For now, keep the sample rates. Interpreting is $72 an hour, with a minimum of two hours, 15 minutes of preparation for each class, and $20 a trip.
3. On **Calendar**, add a holiday on January 18.
4. On **Classes**, add Algebra, in Hall, on Monday and Wednesday from 9:00 to 9:50. Then add Botany, in Barn, on Monday from 10:00 to 10:50. The term now costs $564.00.
5. On **Estimate**, open January 2027. Each Wednesday costs $182.00. Choose **Mon, Jan 25** to see its arithmetic:

```
Algebra + Botany                                       $200.00
One interpreter, 9:00 AM – 10:50 AM
  1 h 50 min, raised to the minimum of 2 h at $72.00   $144.00
  Preparation, 30 min                                   $36.00
  Travel, $20.00 a trip                                 $20.00
Sharing one booking saves $164.00.
```

The ten-minute break is just enough for the walk, so the two classes pay one minimum and one trip.

When an invoice comes, type its amount into the open month to see the difference. **Print** gives the totals and the open months, and **CSV** gives every line. **Week by week** draws who is booked when, and **Cancellations** prices a cancellation before you save it.

## The rules

Many of these are the page's own choices, so check them against your agency's contract.

### When classes meet

- A class meets on its weekdays, within its own dates and the term's, and never on a holiday. It can't run past midnight.
- A class that meets every other week counts from the first of its weekdays within its dates, even if that's a holiday. Weeks begin on Monday.
- A term's last day is at most 366 days after its first.

### What a booking costs

A **booking** is one order to the agency, for one or more classes on a day. A **stay** is one person's part of it, from the start of their first class to the end of their last, breaks included.

- A class needs two people if it's longer than the agency's limit, or is marked as needing two. Otherwise it needs one. A booking's length doesn't count, so one interpreter can take many short classes in a row.
- The second person stays only from the first class that needs two until the last that does.
- Each stay is priced by itself. It's billed the minimum if it's no longer than that, and otherwise its length rounded up by the quote's step. So a pair pays two minimums.
- Each person is also paid preparation for each of their classes that needs it, and travel once. Time for either is always at the ordinary hourly rate.
- Amounts are in dollars, and each charge is rounded to the cent once for each stay.

### Which classes share a booking

- Classes can share a booking if they need the same service, the agency allows joining, no break is longer than it allows, and there's time to walk between every two of them. They may be different students' classes, so enter a class that two students attend just once.
- Within a building, the walk is the time for changing rooms. Between two, it's the time that you entered under **Walking times**, in either direction, or else the usual one.
- Names of buildings and of students match whatever their capitals and spacing. Classes with no student count as one student's.
- A day gets the grouping that's cheapest if every class goes ahead, counting all the rates below. A tie goes to fewer joins, and then to fewer changes of student within a booking.
- Any tie that's left is settled by the classes' details, such as their times and names, which also order the classes that begin together. So the order of entry counts only between identical classes. After a cancellation a tie can decide the price, and so renaming a class can change it.

### Cancellations

- A cancellation is **in time** if the agency had at least its notice before the class began. Notice is counted on the campus's clocks, ignoring any clock change. A quote may leave weekends out of it, but holidays always count.
- With less notice it's **late**, even if the fee is 0%. The class stays in its booking. The late fee is the quote's percentage of the pay that's freed for time, preparation and any evening or weekend extra, and never of travel.
- Word that comes after the class has begun is a **no-show**, which is billed in full.
- A class that's canceled in time costs nothing. Booking the day afresh could cost more, as when that class linked two others. So the day is booked both with and without each such class, the canceled classes are taken out, and the cheapest way stands, with the day's late cancellations known. That may leave a longer break than the agency usually allows.
- The first five of a day's timely cancellations are tried in every combination. Any more count in the order that they were recorded, and one that's moved earlier keeps its place.
- If a meeting is canceled again, the earlier telling stands, and an equal one changes nothing. Only records that were added or changed are counted as canceled. To move a record later, reinstate the meeting and cancel it afresh.
- A record for a date on which its class doesn't meet costs nothing, and blocks no change.

### Evenings and weekends

Each service may have an evening rate and a weekend rate, and neither may be below its ordinary rate. Some billed minutes then pay an **extra**, which is the higher rate less the ordinary one.

- On Saturday and Sunday, every billed minute pays the weekend extra and no other, even if the weekend rate equals the ordinary one. With no weekend rate, those days are priced as weekdays are.
- Otherwise the evening extra depends on the stay's minutes before and after business hours. Those hours are the same for both services, are 8:00 to 17:00 at first, and have to end after they begin, on the same day.
- If the quote bills **split**, which is the default, that count is rounded up by the step. It's raised to at least the minimum if one of the person's classes is wholly outside business hours. That many minutes pay the extra, but never more than are billed.
- If it bills **whole**, and the count is above zero, every billed minute pays the extra.
- The extra is shown apart on a quote's card, in "Where the money goes", in the CSV, and in every month's lines if the term has any. No part of a late fee is shown as extra.

### Long stays

Each service may have a long-stay rate, together with the length from which it applies. The rate can't be above the ordinary one. The length has to be more than the minimum, and at most 1,440 minutes.

- A stay whose billed minutes reach that length pays the long-stay rate for all of them. A shorter one isn't stretched to earn it. So at $72 an hour, with $60 from four hours, 3 h 45 min costs $270 and 4 h costs $240.
- A stay that a cancellation shortens is judged by what's left of it. But if its time, extra and preparation would come to more than with some of its canceled classes back in it, it's **held** to the least such amount. A late fee is worked out from the held amounts.
- The arithmetic shows what holding saves as a deduction from the stay's time. "Where the money goes" takes it from rounding first, then from breaks, and then from time in class.

### Changes that are refused

A refused change saves nothing, and its form says why. There are three reasons, which are checked in this order.

1. **The class is gone.** An edit is refused if its class left the plan while the form was open, as when another tab removed it. A class that's being added goes into whichever term is there when it's saved.
2. **A class would change weeks.** New dates for the term are refused if they would add or remove a meeting on a date that's in both the old term and the new. That happens only to an every-other-week class with no first date, and the refusal names each one. Giving it a first date allows the change, and the date of its first meeting keeps it in its weeks.
3. **A billed meeting would go.** A new holiday, or a change to the term's dates or a class's dates, weekdays or weekly pattern, is refused if it would take away a meeting that's late or a no-show under any of the plan's quotes. The refusal names the earliest, and counts the rest. If that one is in time under the quote in use, it also names the first agency that would bill it. Reinstating those meetings allows the change.

A late fee can still go in other ways. Removing a class removes its cancellations. Changing a class's times, or switching, editing or removing a quote, judges them afresh. None of those is refused, and nor is a new term, opening a copy, undo or redo.

### Entering and saving

- A timed walk doesn't follow a class to a new building, since the page can't tell a move from a respelling. The class form warns of each timed walk that would become the usual one, and still lets you save. It counts only walks to classes of the same service that share a weekday with the class, as it's now typed, and don't overlap it.
- An invoice's amount may have one leading dollar sign, and is otherwise read as the browser's language writes a number. A blank clears it. Anything else is turned down with an example, and the saved amount stays. Only the latest such message is shown, in its month, until the next entry or a change to the invoices or the term.
- A half-filled form isn't kept. Escape or a reload discards it, as does leaving the Calendar tab before adding a holiday.
- A new term keeps the quotes and walking times, apart from the example's unchanged ones. It keeps no classes, cancellations or invoices.
- A form or a saved plan is turned down if a value is out of range, a class doesn't end after it starts, or a quote breaks the rules above. So is a saved plan in which two classes or quotes have one id, or a meeting is canceled twice.
- A copy that was saved before there were evening, weekend or long-stay rates opens with none of them.

## Limits

- **An invoice can be higher than the estimate.** The agency may not rebook a day in the cheapest way, may not hold a long stay that's cut short, or may count notice in business days. Ask it.
- **Editing or removing a class reprices months that were already invoiced.** If a student drops a class, give it a last date.
- A class that's ended and added again leaves its later cancellations with the old one, so those meetings are billed.
- With more than six classes of one service in a day, the search may miss the cheapest grouping.
- With more than five timely cancellations in a day, one of them may leave the other classes in dearer bookings, and their order can change the price.
- A date's reason for not joining two bookings supposes that every class goes ahead. After a late cancellation, joining them might have cost less.
- Adding a long-stay rate can change which classes share a booking, and a day can then cost more, after a cancellation or where the search misses.
- Large terms with many timely cancellations are slow.

## What is proved

These hold for any classes and any quote. The proofs stop at the values that the rules return, and don't rule out a panic. They rely on Stet's calendar for weekdays and for counting days.

- **Classes meet on just the dates that the rules give, and each meeting is booked just the people that it needs.**
- **Classes share a booking only if there's time to walk and the agency allows it,** apart from a longer break that a timely cancellation leaves. On a day with no timely cancellation, they share one only if that's planned to cost less than a booking each, and two bookings are joined if one could follow on from the other for less.
- If no two classes are identical, their order in the plan changes no booking and no price.
- **Every bill follows the formulas in [tariff.stet](site/src/rules/tariff.stet), which have one minimum and one trip for each stay.** No billed minute pays more than one extra. A stay has the long-stay rate just when it's long enough, and nothing is deducted without such a rate. Pay for time, extras and late fees are never negative.
- A booking is priced as a weekend's just on Saturday and Sunday. On a weekday whose classes are all within business hours, each booking costs what it would without the evening and weekend rates.
- Adding a long-stay rate never makes a booking of the same classes dearer, whichever of them are canceled.
- **Each cancellation is judged by its notice, and a class that's canceled in time is in no booking.** With up to five timely cancellations in a day, the day costs no more than if that class had never been planned, in whatever order they were recorded.
- However many are canceled, a day never costs more than if all its classes went ahead, or none of the timely ones had been planned, or each of the others had a booking to itself.
- **Recording a cancellation never raises the day's cost** under the quote in use, and the earlier of two tellings stands.
- **Each bill is counted once, in its own month, and has one line.** The months, the weeks, the lines and the purposes each add up to the term's total. The lines and the summary have the same hours billed, extra, preparation, travel and late fees. A date has the same bills when it's priced alone.
- **A change is refused in just the three cases above, in that order, and the plan is then as it was.** The refusal has the right classes, or the right date, count and agency. New dates for the term can't move a weekly class, or one that has a first date.
- A new term keeps the quotes and walking times that aren't the example's, and has no classes, cancellations or invoices.

## What is only tested

- Tests compare the formulas with prices that were worked out by hand, and with [a model that counts minute by minute](site/src/rules/minute_model.tests).
- They compare the search, and how it breaks ties, with trying every grouping of six classes. They check that a class's hidden id changes no price, and that evening and weekend rates change no grouping on a weekday within business hours.
- They check which spellings count as one name, which walks the class form warns of, and which quotes and walks are the example's.
- They check how a bill is divided among its columns and purposes, the hours that it shows, and the summary's counts, class hours and savings.
- They check the names and times on the lines, the lines for holidays and canceled classes, each reason that a date gives, each refusal's words, and which of a date's classes a refusal names.
- They check that older copies open and cost what they did, and that damaged ones are turned down.
- They check that the views give the rules the right plan and quote, tell an edit from a new class, and show what comes back. That takes in the example above, the forms, invoices, printing, the CSV, saving and undo. That a save outlasts a crash of the browser was only tried by hand.

## The code

`stet prove --thorough` and `stet test --thorough --scripts` check it.

- site/src/rules/ has the rules, with no vars or views. Start at schedule.stet, which books a term. pricing.stet prices a stay, and refusals.stet has the changes that can be refused.
- promises.stet there states what holds of every day, and the files whose names end in _promises state more. Those that end in _lemmas hold only the steps of proofs.
- site/src/state.stet keeps the plan and its undo history. site/src/views/ draws it, with each view's styles and tests beside it. Tests share the files whose names end in helpers.tests.

The page uses Stet's look, icons, data tables, dialogs, tabs, menus, toasts, tooltips, combobox, uploads and undo. It leaves data_table's `GroupedTable`, since a month's heading has a chart, and opens onto an invoice field as well as rows.
