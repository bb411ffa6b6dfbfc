# Reviews

## January 8, 2027, after long stays (3e7bd62)

**I found no bug in the program.** One statement in README.md was false (item 2), and the next commit corrects it.

### What I tried

- 3,000 made-up days of up to six classes, against a separate model written from README.md that tries every grouping. They mixed pairs, walks, evenings, weekends, long stays and all three kinds of cancellation. Every total agreed, allowing for ties (item 3). So did 200 of them in the released page, in Chromium.
- Notice at its last minute and one later, a one-day term and the longest, bad and blank entries in the quote form and the walks, five other languages, and formulas and quotation marks in the CSV.
- Two tabs editing one quote or class, a double click on Save, full storage, files that were empty, cut short or doubled, and replacing a term and then opening its copy.
- The quote form at 1280 by 720 and 360 by 740, the print layout, and terms of 60 and 150 classes.

### For the owner to decide

These could hurt a user. Unless an item says otherwise, the quote is the example's Bridgeway Access, and classes are interpreted, last 50 minutes, and meet on one Monday in one building. "The long-stay rate" is $60 from 240 minutes.

1. **With six timely cancellations in a day, one of them may not be free,** though SPEC.md says that it is. Classes begin at 9:00, 10:00, 10:30 and 11:00, and there are four captioned ones. Cancel the captioned ones in time, then 10:00, then 10:30: the day costs $364. It costs $272 if the last two are recorded the other way round, or if the 10:30 class was never entered. README.md names this limit.
2. **Adding a long-stay rate can make a day dearer after a late cancellation.** README.md allowed for just two such cases, a timely cancellation and a crowded day. Classes begin at 9:00, 10:00, 11:50 and 13:00, and the last two are canceled late. The day costs $380, and adding the rate makes it $392, since the four now share a booking. With a 50% late fee, one five-class day went from $935 to $1,006. Each price follows the pricing rules. But the ticket's "never makes a booking dearer" doesn't hold of a quote's total.
3. **The order in which classes were entered can change the total.** Maya and Theo each have a class at 9:00 and at 10:00, and both of Maya's are canceled late. If each student's 9:00 and 10:00 are entered together, the day costs $380. Entered as Maya 9:00, Theo 10:00, Theo 9:00, Maya 10:00, each booking has one class of each student, and it costs $400. With a 50% late fee, that's $290 against $382. Nothing said so. Should a tie keep a student's classes together?
4. **The estimate can be below the invoice after a cancellation,** as README.md warns. With the long-stay rate, classes of 9:00–10:00, 10:30–11:30 and 11:45–12:45 cost $344. Add one of 12:45–13:00 and cancel it in time, and the same work costs $332, though the ticket's rule gives $344. Without the rate, classes at 9:00 and 11:20 cost $364, or $290 if one at 10:10 was canceled in time.
5. **Editing or removing a class reprices months that were already invoiced.** In the example, ending Biology 101 at 10:15 takes January from $7,752 to $10,408. Removing a class that a student has dropped also removes its past meetings and late fees. The toast gives only the change in the term's total. The safe way is to give the class a last date, and nothing suggests that.
6. **A holiday counts as notice.** In the example, Wednesday, January 20 is "Free until Mon, Jan 18", which is Martin Luther King Jr. Day. An agency that counts business days would charge for that.
7. **One interpreter can be booked alone for eight hours,** for classes on each hour from 8:00 to 15:00. The long-stay rate makes such bookings likelier, and an agency may insist on a pair.
8. **Many timely cancellations make a large term slow.** A year of 60 classes with none loads in 0.2 s. Over 16 weeks with two on every weekday, an edit takes 1.8 s. With five, it takes 7 s, and Agency terms takes 18 s to open with two quotes. These are single runs, with long-stay and evening rates.

## January 8, 2027, a second look (15f987f)

**I found no bug that gives a wrong price or loses saved work.** There's one harmless slip: README.md and the form say that a term is at most a year, so January 11, 2027 to January 12, 2028 should be refused. It's accepted.

### What I tried

The review above mostly priced single days. This one followed whole terms, and changes to them, in the released page in Chromium.

- 120 made-up terms with 6,044 meetings, against a separate model of which classes meet and how each cancellation is judged. They had every-other-week and part-term classes, overlapping breaks, weekends, a new year, leap days, a clock change, and the years 2000 and 2099. Every meeting and verdict in the CSV agreed. The CSV, months, weeks, purposes and quote card each came to the term's total.
- The arithmetic of 2,151 of their dates, as it's shown. Each adds up, and each line's time and rate give its amount.
- Half-typed and impossible dates, such as April 31, typed by key. Odd invoice amounts, an invoice typed just before Undo or Save a copy, double clicks on a holiday's Remove and on Reinstate, editing a class in a sorted table, and Undo while its form is open.
- Killing the browser half a second after a change, an undo and a new term. Each was there on restarting.
- Two tabs editing the term, and one removing a class, changing the quote or starting a new term while the other has a form open.
- Five time zones, from UTC−11 to UTC+14. Printing to PDF on Letter and A4, from dark mode and a phone's width, and with a date open. Names with markup, slashes, Hebrew and 120 unbroken letters.

### For the owner to decide

Unless an item says otherwise, it starts from the example term, which costs $40,034 with Bridgeway Access.

1. **Respelling a building drops its timed walk.** Change Film Studies' building from "Arts Annex" to "Arts Annexe". The 20-minute walk from the Science Center becomes the usual 10, so one captioner is booked across a 15-minute break, and the total falls by $2,250. The toast gives the amount, but not why. Correcting a typo would do the same. Should the walk follow the building, or the page warn?
2. **Trying another quote lets a holiday erase a late fee.** A holiday on February 8 is refused, since Writing seminar was canceled late. Use Open Hands, under which that notice was enough, and the holiday is accepted. Go back to Bridgeway, and the $162 fee is gone, with a total of $39,672. README.md says that only the quote in use is checked.
3. **Moving the term's first day can move every meeting of an every-other-week class.** Begin on Friday, January 8, in place of January 11. Biology lab goes from January 15, 29 and so on to January 8, 22 and so on, and March and April each gain $436. This follows README.md's rule, but the toast gives only the total. Should the page say that a class's weeks have changed?
4. **Splitting a class brings back its canceled meetings.** To change a class from some date on, she has to end it and add another (item 5 of the review above). Do that to World History, ending it on January 21 and adding it again from January 22. Its timely cancellation on January 28 stays with the old class, so that meeting is billed $364. The Cancellations tab only says "Doesn't meet that day".
5. **A form that's left open can bring back a removed class.** Edit Writing seminar in one tab, remove it in another, and save the first. It returns without its late cancellation ($40,054). If the other tab started a new term, the old term's class is saved into the new one. Neither warns, though two edits to one field do.
6. **After a late cancellation, "that would cost $34.00 more" can point the wrong way.** With a 50% late fee, take just four 50-minute interpreted classes in one building, at 9:00, 10:00, 11:50 and 12:50, and cancel the first and last late. The date shows two bookings for $382, and gives that reason for not joining them. By hand, one booking would now cost $344. The $34 supposes that every class goes ahead, as README.md says, but the "Sharing one booking saves" just above it counts the cancellations. Should it say "would have cost"?
7. **Canceling a whole crowded day in time is slow.** The form has no way to tick every class, and it pauses at each tick. With long-stay and evening rates, ticking a day's 40 classes took 9 s in all. With 89 classes it took 167 s, and up to 2.7 s a tick. These are single runs. Canceling them late took 1 s and 5 s.
