# Notes

## Rules that must always hold
1. A class that the teacher cancels never uses up a lesson that I paid for. Nor does a holiday, a tour or an agreed break.
2. I get exactly the lessons that I paid for, and my renewal date is the day of the first class that they don't cover. No class costs both a lesson and a makeup.
3. Each day of a holiday, a cancellation or an agreed break extends my makeup by one day, however many of them overlap. When my used makeup is handed back, no day from its class through the hand-back has counted against it. No day extends a makeup twice.
4. A makeup is only offered at my child's level on the day of that class, and before it expires.
5. Each makeup can be used just once.
6. There's a seat for everyone who's expected at a class.
7. No other family can see or change my child's records, except that a seat which it frees may be booked for my waiting makeup. No reply tells it who is waiting or was booked.
8. No change gives a group two classes at overlapping times, unless one is canceled.
9. No seat stays free while it fits my waiting makeup, and the list never gives it to one that's behind mine.
10. The list only books a class that I could have booked myself, in a group that I chose, with the warning that I asked for.
11. A moved class is still one class, and never costs me two lessons, even if its term is sent again.
12. A move never makes my absence late if I reported it in time.
13. The list's bookings never stop the teacher from restoring my child's seat in a future class, when she does so by changing a placement or by undoing an absence or a break.
14. My used makeup never comes back expired.

## Other rules
Lessons and payments
- A student is charged for a class whether or not she comes. A lesson counts as used when its class starts.
- Payments are spent in the order that they were recorded, on the oldest unpaid classes first, whatever their `paid_on`. A block of lessons doesn't lapse by date.
- The renewal date is in the past if lessons are owed, and is null if the timetable ends before her lessons do.
- A placement lasts until her next one. Its level is the group's, unless the teacher gives another. With no group she isn't charged, and with no level she's offered no makeups.

Classes
- A group's level never changes. A class can't be deleted while an absence or a booking names it, even one that the waiting list made.
- Adding, moving or reinstating a class so that it would overlap another of its group gets 409 `overlap`, which names the earliest such day, and changes nothing. A class in a closure counts, but a day that a term skips doesn't. A term skips a canceled class's day and start too.
- One class may start when another ends, and different groups may overlap. A class can be moved to the very time of a canceled one, or to a time that another has left.

Moving a class
- A moved class keeps its id, group, level and seats. It's charged as a class of its new day, and is held if it has left a closure. A makeup for missing it counts its days from the new day, and isn't earned while that makes the class unpaid.
- After 400 and 404, a move gets 409 `started` if the class has started or its new start isn't in the future, and then `class_off` if it's canceled or its new day is in a closure. Otherwise, sending the day and times that it has gets 204.
- A move can spoil a booking in that class or in another. If a visitor's only trouble is that it now overlaps another of her makeups that's to come, she stays in the moved class and gets the other back. A booking that the list made stays, even if the move leaves less warning than its wait asked for.

Breaks and absences
- A break only counts while it's agreed. One that the teacher enters is agreed at once, and she can change her answer later. A family can withdraw an agreed break before its first day, and the teacher at any time.
- An absence is in time if it's reported 24 hours before the start that its class has then, and its makeup lasts 30 days. The teacher can change both numbers, and an absence keeps those that stood when it was reported.
- An absence from an unpaid class earns its makeup once the class is paid for, even if that makeup has expired by then. If its class is later canceled, closed or put in a break, she gets the lesson back in place of the makeup.
- A family can withdraw an absence before its class starts, and the teacher at any time, and its bookings are deleted with it. That's refused if its makeup is booked or has ever been used, even if it was handed back afterward. But until the missed class starts, a booking that the list made doesn't stop the teacher.

How long a makeup lasts
- Its days are counted from the day after the missed class, and it can be used through its last day. A pause that begins after that doesn't revive it. A canceled class of her own pauses it for its one day.
- It's paused for a week if the class that it's booked or used in is canceled or closed, or if moving that class hands the booking back. The week starts on the day that the class was called off for or moved from, and stays there if the class is moved afterward. A week from a move stays whatever happens to the class, and a move pauses no other makeup.
- A move's hand-back is decided without that week, so the class may then be offered to her, or booked by the list.
- The day of a used makeup's hand-back, in rule 3, is the one in Chennai on which the visit last went from used to handed back, whatever other reasons come and go. Whichever pauses are removed, then or later, the makeup lasts at least through the first day after each such hand-back that isn't paused for it. It loses both that and the days of rule 3 if the visit counts again. A booking that's handed back before its class starts gets neither.

Booking and handing back
- A class suits a makeup if it meets rule 4, is being held outside her breaks, starts after the missed one, and neither is nor overlaps a class of her own that's being held or another of her makeups.
- A booking can be withdrawn until its class starts, unless it has been handed back.
- If a change spoils a booking for a class that's to come, it becomes `class_canceled` if the class is canceled or closed, and otherwise `unsuitable`. Undoing the change doesn't book it again, unless the makeup is waiting and that class fits.
- A used makeup is only handed back if its class is afterward canceled, closed or put in an agreed break, or if she's placed in its group from that day or earlier. She keeps her seat in that class meanwhile.
- Undoing that makes it used again, and hands back any booking that has been made with it since. If that one has been used too, undoing gets 409. To go ahead, the teacher first enters a break for that student over one of the two days.
- If a backdated change means that a used makeup was never earned, the family keeps the class that it had, and isn't charged for it.

Waiting for a seat
- Only an `available` makeup can be given a wait. Sending it again replaces both the groups and the notice, and keeps her place.
- A makeup is waiting while it has a wait and is `available`, and a class fits it if it meets rule 10. Any change that leaves it with a class that fits books it before the reply.
- The makeup that expires soonest, as the change leaves it, goes first, and on a tie the wait that began first. Each takes the earliest class that fits, and then the lowest id. One that nothing fits holds nobody up.
- A wait ends when it's deleted, when its absence or any booking of its makeup is withdrawn, or when the makeup is used. A late hand-back doesn't restore it. Otherwise it stays, and keeps its age while its makeup is booked, expired or no longer earned. It can be deleted in any of those states, which leaves any booking.

Seats
- An absence or an agreed break frees a seat for a makeup. A student only takes one seat in a class, even if she visited it and was then placed in its group.
- A change that would overfill a class, past or future, gets 409 and changes nothing, unless the list's bookings can make room. They only give way when the teacher sets or deletes a placement, withdraws an absence, withdraws or declines a break, or lowers seats, and so not to a move or to a family's own withdrawal. In each class that hasn't started, they're handed back as `unsuitable`, the last made first, and only as many as needed. That includes one whose wait has been deleted, but never a booking that was made by hand.
- A group's new seat count applies to every class that's added afterward, even one on a day before its `from`.

Limits
- Days are in the years 2000 to 2999. One request adds up to three years of classes.
- A payment buys 1 to 1,000 lessons, for 0 to 100,000,000 rupees. A class has up to 1,000 seats. Notice is up to 30 days, and a makeup lasts up to 366.
- A wait names 1 to 50 different groups, and asks for up to 720 hours of notice.
- A student can have 50 unanswered requests for breaks. A family can make 200 changes an hour, on each copy of the server.
