# Reviews

## January 8, 2027, after long stays (3e7bd62)

**I found no bug in the program.** One statement in README.md was false (item 2), and the next commit corrects it.

### What I tried

- 3,000 made-up days of up to six classes, against a separate model written from README.md that tries every grouping. They mixed pairs, walks, evenings, weekends, long stays and all three kinds of cancellation. Every total agreed, allowing for ties (item 3). So did 200 of them in the released page, in Chromium.
- Notice at its last minute and one later, a one-day term and the longest, bad and blank entries in the quote form and the walks, five other languages, and formulas and quotation marks in the CSV.
- Two tabs editing one quote or class, a double click on Save, full storage, files that were empty, cut short or doubled, and replacing a term and then opening its copy.
- The quote form at 1280 by 720 and 360 by 740, the print layout, and terms of 60 and 150 classes.

### For the owner to decide

These could hurt a user. Unless an item says otherwise, the quote is the example's Bridgeway Access, and classes are interpreted, last 50 minutes, and meet on one Monday in one building. "The long-stay rate" is $60 from 240 minutes.

1. **With six timely cancellations in a day, one of them may not be free,** though SPEC.md says that it is. Classes begin at 9:00, 10:00, 10:30 and 11:00, and there are four captioned ones. Cancel the captioned ones in time, then 10:00, then 10:30: the day costs $364. It costs $272 if the last two are recorded the other way round, or if the 10:30 class was never entered. README.md names this limit.
2. **Adding a long-stay rate can make a day dearer after a late cancellation.** README.md allowed for just two such cases, a timely cancellation and a crowded day. Classes begin at 9:00, 10:00, 11:50 and 13:00, and the last two are canceled late. The day costs $380, and adding the rate makes it $392, since the four now share a booking. With a 50% late fee, one five-class day went from $935 to $1,006. Each price follows the pricing rules. But the ticket's "never makes a booking dearer" doesn't hold of a quote's total.
3. **The order in which classes were entered can change the total.** Maya and Theo each have a class at 9:00 and at 10:00, and both of Maya's are canceled late. If each student's 9:00 and 10:00 are entered together, the day costs $380. Entered as Maya 9:00, Theo 10:00, Theo 9:00, Maya 10:00, each booking has one class of each student, and it costs $400. With a 50% late fee, that's $290 against $382. Nothing said so. Should a tie keep a student's classes together?
4. **The estimate can be below the invoice after a cancellation,** as README.md warns. With the long-stay rate, classes of 9:00–10:00, 10:30–11:30 and 11:45–12:45 cost $344. Add one of 12:45–13:00 and cancel it in time, and the same work costs $332, though the ticket's rule gives $344. Without the rate, classes at 9:00 and 11:20 cost $364, or $290 if one at 10:10 was canceled in time.
5. **Editing or removing a class reprices months that were already invoiced.** In the example, ending Biology 101 at 10:15 takes January from $7,752 to $10,408. Removing a class that a student has dropped also removes its past meetings and late fees. The toast gives only the change in the term's total. The safe way is to give the class a last date, and nothing suggests that.
6. **A holiday counts as notice.** In the example, Wednesday, January 20 is "Free until Mon, Jan 18", which is Martin Luther King Jr. Day. An agency that counts business days would charge for that.
7. **One interpreter can be booked alone for eight hours,** for classes on each hour from 8:00 to 15:00. The long-stay rate makes such bookings likelier, and an agency may insist on a pair.
8. **Many timely cancellations make a large term slow.** A year of 60 classes with none loads in 0.2 s. Over 16 weeks with two on every weekday, an edit takes 1.8 s. With five, it takes 7 s, and Agency terms takes 18 s to open with two quotes. These are single runs, with long-stay and evening rates.
