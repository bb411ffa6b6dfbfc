# Interpreter Hours for a Term

A page for a disability services coordinator who has to cost a term's sign language interpreting and captioning before signing an agency's quote. It expands classes into bookings, and prices their minimums, second interpreters, long stays, evenings and weekends, preparation, travel and cancellations.

It has no server. What you save stays in your browser, even if that crashes, and **File → Save a copy** keeps it in a file. It's written in Stet, whose pages are experimental, and it has been tried only in Chromium.

## Using it

Run `stet run --watch`, and open the address that it prints. The first visit shows a made-up term. Choose **Start your own term**, which keeps any quotes and walking times that you've entered or changed, and then:

1. **Agency terms:** enter a quote. Add others to see what the same term would cost under each.
2. **Calendar:** mark the holidays and breaks.
3. **Classes:** add each class by its pattern, and time any long walks between buildings.
4. **Estimate:** open a month into its dates, and a date into its arithmetic. Type in an invoice's amount to see the difference. Print gives the totals and whichever months are open, and CSV gives every line.
5. **Week by week** draws who is booked when. **Cancellations** prices one before you save it.

## Evenings and weekends

Each service in a quote may have an evening rate and a weekend rate, and neither may be below its ordinary rate. The quote has business hours, at first 8:00 to 17:00, which have to end after they begin. It bills a stay that crosses them split, which is the default, or whole.

A **stay** is one person's part of a booking, from the start of their first class to the end of their last, breaks included. Its billed minutes are paid at the ordinary rate, or at the [long-stay rate](#long-stays). Some of them also pay an **extra**: the higher rate less the ordinary one, rounded to the cent once for each stay.

- On Saturday and Sunday, every billed minute pays the weekend extra, and none pays the evening one. With no weekend rate, those days are priced as weekdays are.
- Otherwise, count the stay's minutes before business hours and after them, so early mornings take the evening rate too. A stay that ends just at closing, or starts just at opening, has none there.
- **Split:** that count is rounded up by the quote's step. If one of the person's classes lies wholly outside business hours, it's raised to at least the minimum booking. That many minutes pay the evening extra, but never more than are billed.
- **Whole:** if the count is above zero, every billed minute pays the evening extra.
- Preparation and travel stay at the ordinary rate.
- Choosing the cheapest grouping, and rebooking after a cancellation, both count the extra.
- A late cancellation's percentage applies to the time, extra and preparation that it frees, added together. All of that fee is a late fee, and none of it is shown as extra. A no-show pays its extra in full.

A quote with either rate gives these terms in its sentences, and its card says how much of its total is the extra. "Where the money goes" has the extra as a purpose of its own. Every month's lines have a column for it if the term has any, and the CSV always does.

Business hours are the same for both services, and can't run past midnight. A weekend rate that equals the ordinary one isn't the same as none: it takes the evening extra off those days.

## Long stays

Each service in a quote may have a long-stay rate, and the length in minutes from which it applies. They're given together or not at all. The rate can't be above the ordinary one. The length has to be more than the minimum booking, and at most 1,440.

- A stay whose billed minutes reach that length pays the long-stay rate for all of them, rounded to the cent once. So 230 minutes that are billed as 240 reach a length of 240.
- Each person's stay is judged by itself, so one of a pair may have the lower rate and the other not.
- Preparation, travel and the extra for evenings and weekends are still worked out from the ordinary rate.
- Choosing the cheapest grouping, and rebooking after a cancellation, both count the lower rate.
- A stay that a cancellation shortens, late or in time, is judged by what's left of it.

A quote's sentences give these terms, and a date's arithmetic gives each person's rate and why. The lines, the CSV and "Where the money goes" use that rate.

**A cancellation still never raises the cost.** The rule above could make it do so: with $72 an hour, and $60 from four hours, 3 h 45 min costs $270 and 4 h costs $240. So if a shortened stay's time, extra and preparation would come to more than with some of its canceled classes back in it, it's **held** to the least such amount. A late fee is worked out from the held amounts, so it's never negative. The arithmetic shows the difference as a deduction from the stay's time. "Where the money goes" takes it from rounding first, then from time between classes, and then from time in class.

No other stay is held. One that's booked for 3 h 45 min in the first place costs $270, and isn't stretched to earn the lower rate. **Ask the agency what it bills for a long stay that's cut short,** since its invoice could be above the estimate there.

Adding a long-stay rate never makes a booking dearer. It can change which classes share one, though, and the day can then cost more:

- A late cancellation may save less in the longer booking. With the example's Bridgeway Access, and 50-minute classes at 9:00, 10:00, 11:50 and 13:00 of which the last two are canceled late, adding $60 from four hours takes the day from $380 to $392.
- A timely cancellation may no longer leave a cheap booking standing, as on 35 of 200,000 made-up days with six classes and one cancellation.
- The search may miss the cheapest grouping of a crowded day, as on 3 of 6,000 with 13 to 20 classes.

## Where the brief is silent

These are the page's choices and limits, so check them against your agency's contract.

- The minimum is charged once for each person in a booking, so a pair pays two.
- The second person comes only from the first class that needs two until the last that does, and has their own preparation and travel. It's a class's length that calls for two, and not a booking's, so one interpreter can be booked for three 50-minute classes in a row.
- A booking is paid from the start of its first class to the end of its last, including the breaks. Within the minimum it costs the minimum, and beyond that it's rounded up. Preparation and travel come on top.
- Different students' classes may share a booking. Interpreting and captioning never do. Enter a class that two students attend just once.
- **The page can't tell a respelled building from a move, so a timed walk doesn't follow a class to a new name.** Before you save, the class form warns of each walk that's timed from the class's old building and would take the usual time from its new one. It counts only walks to classes of the same service that share a weekday with the class, as it's now typed, and don't overlap it. Saving is still allowed, and copies no walk, so time it again under Walking times.
- A day's grouping is chosen by its planned cost, then by fewer joins, and then by how seldom its bookings pass from one student to another. Students' names match as buildings' do, whatever their capitals and spacing, and blank ones count as one student.
- Any tie that's left is settled by the classes' own details: their times, names, students, buildings and the rest. So the order of entry counts only between identical classes, even on a crowded day. After a cancellation, a tie can decide the price, and so renaming a class can change it. Classes that begin together are listed in that order too.
- With more than six classes of one service in a day, the search may miss the cheapest grouping. On made-up days whose classes all begin within five hours, it found it every time with 8 classes. With 12, it missed on 7 days in 200, by up to about 3%, and with an evening rate on 12 days, by up to about 5%. On similar days with a long-stay rate, it missed on none with 8 classes, and on 7 in 200 with 12, by up to about 4%. With 20 classes, on other days that had none of those rates, it missed about half the time, by up to 2.5%.
- Exactly enough notice is enough. Notice is counted on the campus's clocks, so a clock change is ignored. Weekends can be left out of it, but campus holidays count. So an agency that counts business days could call a cancellation late that the page calls free.
- A late cancellation is charged the quote's percentage of the time, extra and preparation that it frees, and no travel. Word that comes after a class has begun is a no-show, which is billed in full.
- If a meeting is canceled again, the earlier of the two tellings stands, whatever their verdicts. If they're equal, nothing changes. The page counts as canceled only the records that were added or changed. To move a record later, reinstate the meeting and cancel it afresh.
- After a cancellation in time, the day can be booked afresh. That can cost more, as when the class linked two others. So the day is booked both with and without each such class, the canceled classes are taken out, and the cheapest way stands. That may leave a longer break than the agency usually allows: three hours in a row with the second canceled can come to $200 as one booking, and $280 as two. The way is chosen with the day's late cancellations known, whatever order the agency heard in. So the estimate can be below an invoice, as the Cancellations tab and the printout say.
- The first five of a day's timely cancellations are tried in every combination. Any more count in the order that they were recorded, which can then change the price, as from $480 to $560. One that's moved earlier keeps its place.
- A new holiday, or a change to the term's dates or to a class's dates, weekdays or weekly pattern, is refused if it would take away a meeting that's canceled late or is a no-show under any of the plan's quotes. The refusal names the earliest, and counts the rest, whichever quotes they're late under. If the one that it names was canceled in time under the quote in use, it also names the first agency that would bill it. Reinstating those meetings allows the change. A cancellation that's in time under every quote blocks nothing, and nor does a record whose class already doesn't meet that day, which costs nothing.
- Removing a class removes its cancellations, and their fees. Changing a class's times, or switching, editing or removing a quote, judges cancellations afresh. None of those is refused, and nor is a new term, opening a copy, undo or redo.
- Every other week counts from the first of a class's weekdays within its dates, even if that's a holiday. Weeks begin on Monday.
- So a new first day for the term could move such a class. A change of the term's dates is refused if it would add or remove a meeting on a date that's in both the old term and the new. The refusal names each such class, and comes before the one for late fees. Giving the class a first date allows the change, and the date of its first meeting keeps it in its weeks.
- An invoice's amount may have one leading dollar sign, and is otherwise read as the browser's language writes a number. A blank clears it. Anything else is refused with an example, and the saved amount stays. Only the latest refusal is shown, beside its field, or under its month's heading if that's closed. It goes at the next entry, or when the invoices or the term change.
- Amounts are in dollars, and each charge is rounded to the cent. A term's last day is at most 366 days after its first, and a class can't run past midnight.
- If a class leaves the plan while its form is open, as when another tab removes it or starts a new term, saving the form changes nothing, and it says that the class is gone. A class that's being added goes into whichever term is there when it's saved.
- Editing or removing a class reprices the months that were already invoiced. If a student drops a class, give it a last date.
- A class that's ended and added again leaves its later cancellations with the old one, so those meetings are billed.
- A date's reason for not joining two bookings supposes that every class goes ahead.
- Large terms with many timely cancellations are slow.
- A half-filled form isn't kept. Escape or a reload discards it, as leaving the Calendar tab does a holiday that hasn't been added.

## The rules that it keeps

These are proved of every day, for any classes and any quote. They're about the page's estimate, so an agency that doesn't share [its choices](#where-the-brief-is-silent) may bill more.

Who is booked:

- No class meets on a holiday or outside its dates. A weekly class misses no other day, and an every-other-week class misses just the weeks in between.
- **Every class meeting is booked just the people that it needs.** That's two if it's longer than the agency's limit or is marked as needing two, and otherwise one.
- **Classes share a booking only if there's time to walk** between every two of them. Within a building that's the time for changing rooms. Between two it's the timed walk, in either direction, or else the usual one.
- If the agency forbids joining, no classes share a booking. Otherwise no break between a booking's classes is longer than the agency allows, except where a class was canceled in time. A second person may wait longer, through classes that need only one.
- On a day with no timely cancellation, classes share a booking only if that's cheaper than a booking for each, and two bookings are joined if one could follow on from the other for less. That's judged as if every class goes ahead, so after a late cancellation, another grouping might have cost less.
- **If no two classes are identical, their order in the plan changes no booking and no price,** however crowded the day. Entering a class afresh also gives it a new hidden id. That this changes nothing is only tested.

What they're paid:

- **The minimum applies once to a booking,** for each person in it, however many classes it has. So does travel.
- **No billed minute pays more than one extra, and an extra is never negative.** The weekend extra is paid on Saturday and Sunday, and on no other day.
- **On a weekday whose classes all lie within business hours, each booking costs just what it would without the evening and weekend rates.** That the same bookings are chosen is only tested.
- **A stay's billed minutes all have the long-stay rate if they reach its length, and otherwise the ordinary one,** rounded to the cent once. The only deduction is for a [held](#long-stays) stay, so there's none without a long-stay rate. Pay for time is never negative, and nor is a late fee.
- **Adding a long-stay rate to a quote never makes a booking of the same classes dearer,** whichever of them are canceled. The day's total [can still rise](#long-stays).

Cancellations:

- **A cancellation with enough notice costs nothing.** Its notice runs from when the agency was told until the class begins, less any weekend if the quote says so. It's proved that the class is then in no booking. It's also proved that the day costs no more than if that class had never been on the timetable, in whatever order the cancellations were recorded, but **only for up to five timely cancellations in a day.** With more, one of them can leave the other classes in dearer bookings.
- However many are canceled, a day never costs more than it would in any of these cases: all its classes went ahead; none of those that were canceled in time had been on the timetable; or each of the others went ahead with a booking to itself.
- **Recording a cancellation never raises the day's cost** under the quote in use. If the meeting was already canceled, the earlier telling stands.

These are proved of the sums that you sign for, and check invoices against. A bill is what one booking costs.

- **Each bill is counted once, in its own month.** The months add up to the term's total, and so do the weeks and the purposes in "Where the money goes".
- **Each bill has one line,** with its date and its amount, and no other line asks for money. A line's amounts add up to its total, a month's lines to the month's cost, and all the lines to the term's.
- The lines and the summary have the same hours billed, extra, preparation, travel and late fees.
- A date has the same bills in the estimate as when it's priced alone, as the cancellation form and the Cancellations tab do.

These are proved of changes to a plan:

- **Changing the term's dates never changes which classes meet on a date that stays in it.** Such a change is refused, the plan is as it was, and the refusal has the names of just the classes that would move. Each is an every-other-week class with no first date. Undo, redo and replacing the term aren't covered.
- **An edit never brings a class back.** It's refused as gone just when the plan no longer has the class, and the plan is then as it was. That the form tells an edit from a new class is only tested.
- **Apart from those two refusals, a new holiday, or a change to the term or a class, is refused just when it would take away a meeting that's canceled late or is a no-show,** under any of the plan's quotes. So switching quotes never lets such a change erase a late fee. The plan is then as it was, and the refusal has the number of those meetings and their earliest date. If the meeting that it names is in time under the quote in use, it has the first agency that would bill it. A late fee can still go in other ways: by removing the class, changing its times, editing or removing the quote, reinstating the meeting, undo or redo, or replacing the term.
- A new term keeps every quote and walking time, apart from the example's unchanged ones, and none of the old term's classes, cancellations or invoices. Telling which are the example's is only tested.

The proofs stop at the values that the rules return, and don't rule out a panic. They rely on Stet's calendar for weekdays and for counting days. [promises.stet](site/src/rules/promises.stet) states what holds of every day, and [tariff.stet](site/src/rules/tariff.stet) has the prices as formulas. Every bill is proved to follow those formulas. That they match the rules in this file is only tested, against prices worked out by hand and a model that counts a stay minute by minute.

These are only tested:

- Which spellings of a building's or a student's name count as the same, and which walks the class form warns of.
- That a day gets the cheapest grouping of all, with the fewest joins and then changes of student, which is compared with trying every grouping of six classes. The rules above hold even where the search misses it.
- How a bill's total is divided among its columns and purposes, and the hours that it shows.
- The summary's counts of meetings and bookings, its class hours, and what joining saves.
- The names and times on the lines, the lines for holidays and canceled classes, the reasons why classes weren't joined, and the reasons that are given for a stay's rate and an extra's minutes.
- That a plan which was saved before there were evening, weekend or long-stay rates opens with none of them, and costs what it did.
- That a refusal for late fees names the first class of that date, and how each refusal is worded.
- That the views give the rules the right plan and quote, and show what they return. That includes the cancellation form's preview and its count of meetings, a quote's sentences and its card, that the lines fit a printed page, that the quote form's buttons stay in view, reading an invoice's amount and comparing it, the CSV's text, saving and undo. That a save outlasts a crash was tried by hand.

These are checked as the page runs: a form, a saved copy or the browser's storage is refused if it has a value that's out of range, a class or business hours that don't end after they start, an evening or weekend rate that's below the ordinary one, or long-stay terms that break [their rules](#long-stays). A saved plan is also refused if two classes or quotes have one id, or if a meeting is canceled twice.

## The code

- site/src/rules/ has the rules, with no vars or views. Start at schedule.stet. The files whose names end in _lemmas hold only proofs.
- site/src/state.stet keeps the plan and its undo history, and site/src/views/ draws it.
- `stet prove --thorough` and `stet test --thorough --scripts` check it.

The page uses Stet's look, icons, data tables, dialogs, tabs, menus, toasts, tooltips, combobox, uploads and undo. It leaves data_table's `GroupedTable`, since a month's heading has a chart, and opens onto an invoice field as well as rows.
