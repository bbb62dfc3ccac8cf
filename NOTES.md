# Notes

## Open questions
SPEC.md is silent on these. Each has the answer that the service gives today.

- **Does a block of lessons lapse by date?** No. It lasts until its last lesson is used, so an interruption moves the renewal date later. Only makeups have an expiration date.
- **Which absences earn a makeup, and for how long?** Those reported 24 hours before the class, or excused by the teacher. A makeup lasts 30 days. The teacher can change both numbers, and an absence keeps those that stood when it was reported.
- **How far does one canceled class extend a makeup?** By its one day, if it's the student's own class. If it's the class that the makeup was booked in, by the week that starts on its day, so that a weekly class comes round again.
- **What if the teacher backdates a change, so that a makeup which was already taken was never earned?** The family keeps the class that it had, and isn't charged for it.

## Rules that must always hold
1. A class that the teacher cancels never uses up a lesson that I paid for. Nor does a holiday, a tour or an agreed break.
2. I get exactly the lessons that I paid for, and my renewal date is the day of the first class that they don't cover.
3. Each day of a holiday, a cancellation or an agreed break extends my makeup by one day, however many of them overlap.
4. A makeup is only offered at my child's level on the day of that class, and before it expires.
5. Each makeup can be used just once.
6. There's a seat for everyone who's expected at a class.
7. No other family can see or change my child's records.
