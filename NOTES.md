# Notes

## Open questions
SPEC.md is silent on these. Each has the answer that the service gives today.

- **Does a block of lessons lapse by date?** No. It lasts until its last lesson is used, so an interruption moves the renewal date later. Only makeups have an expiration date.
- **Which absences earn a makeup, and for how long?** Those reported 24 hours before the class, or excused by the teacher. A makeup lasts 30 days. The teacher can change both numbers, and an absence keeps those that stood when it was reported.
- **How far does one canceled class extend a makeup?** By its one day, if it's the student's own class. If it's the class that the makeup was booked in, by the week that starts on its day, so that a weekly class comes round again.
- **What if the teacher backdates a change, so that a makeup which was already taken was never earned?** The family keeps the class that it had, and isn't charged for it.
- **What if the teacher undoes a late cancellation, closure, break or move, after the makeup that it handed back has been used again?** She gets 409, since one makeup would then have given two classes. To go ahead, she first enters a break for that student over one of the two days.
- **Should a makeup that's handed back late get fresh days?** It doesn't. Its days are still counted from the missed class, so if the teacher records a cancellation, break or move weeks after the visit, the makeup may come back expired. The alternative is to pause it from the visit until the day that it's handed back.
- **Can the teacher remove a mistaken absence once its makeup's class has started?** No, even if that class is then canceled, since undoing the cancellation could give a second class. So the family keeps that makeup until it expires. The alternative is a way to revoke a makeup that keeps its visits on record.
- **May a group have two classes whose times overlap?** Yes, and its students are charged for both. So to change a class's time, the teacher has to delete the old one. The alternative is to refuse the second.
- **If a group's seats change `from` a later day, how many does a class get that's added before that day?** The new number, like every class that's added afterward. The alternative is to keep a group's seats by date.

## Rules that must always hold
1. A class that the teacher cancels never uses up a lesson that I paid for. Nor does a holiday, a tour or an agreed break.
2. I get exactly the lessons that I paid for, and my renewal date is the day of the first class that they don't cover. No class costs both a lesson and a makeup.
3. Each day of a holiday, a cancellation or an agreed break extends my makeup by one day, however many of them overlap.
4. A makeup is only offered at my child's level on the day of that class, and before it expires.
5. Each makeup can be used just once.
6. There's a seat for everyone who's expected at a class.
7. No other family can see or change my child's records.

## Other rules
Lessons and payments
- A student is charged for each class of her group that's held outside her agreed breaks, whether or not she comes. A lesson counts as used when its class starts.
- Payments are spent in the order that they were recorded, on the oldest unpaid classes first, whatever their `paid_on`.
- The renewal date is in the past if lessons are owed, and is null if the timetable ends before her lessons do.
- A placement lasts until her next one. Its level is the group's, unless the teacher gives another. With no group she isn't charged, and with no level she's offered no makeups.
- A group's level and a class's day and time never change. A class can't be deleted while an absence or a booking names it.

Breaks and absences
- A break only counts while it's agreed. One that the teacher enters is agreed at once, and she can change her answer later.
- A family can withdraw an agreed break before its first day, and an absence before its class starts. The teacher can do either at any time. Nobody can withdraw an absence whose makeup is booked or has ever been used, even if it was handed back afterward. Bookings that were handed back before their class are deleted with it.
- An absence from an unpaid class earns its makeup once the class is paid for. If its class is later canceled, closed or put in a break, she gets the lesson back in place of the makeup.

Makeups
- A makeup's days are counted from the day after the missed class, and it can be used through its last day. A pause that begins after that doesn't revive it.
- It's for a class that starts after the missed one, and doesn't overlap her own class or another of her makeups.
- It's used when its class starts, whether or not she comes. Until then the booking can be withdrawn.
- If a change spoils a booking for a class that's to come, the makeup is handed back, and undoing the change doesn't book it again.
- A used makeup is only handed back if its class is afterward canceled, closed or put in an agreed break, or if she's moved into its group from that day or earlier, so that it's charged as a lesson. Undoing that makes it used again, and hands back any booking that has been made with it since. The student keeps her seat in the first class meanwhile.

Seats
- A student only takes one seat in a class, even if she visited it and was then moved into its group.
- An absence or an agreed break frees a seat for a makeup. Any change that would overfill a class, past or future, gets 409, even if it only withdraws that absence. The teacher can add seats.

Limits
- Days are in the years 2000 to 2999. One request adds up to three years of classes.
- A payment buys up to 1,000 lessons, for up to 100,000,000 rupees. A class has up to 1,000 seats. Notice is up to 30 days, and a makeup lasts up to 366.
- A student can have 50 requests for breaks waiting. A family can make 200 changes an hour, on each copy of the server.
