# Notes

## Rules that must always hold
1. A class that the teacher cancels never uses up a lesson that I paid for. Nor does a holiday, a tour or an agreed break.
2. I get exactly the lessons that I paid for, and my renewal date is the day of the first class that they don't cover. No class costs both a lesson and a makeup.
3. Each day of a holiday, a cancellation or an agreed break extends my makeup by one day, however many of them overlap. When my used makeup is handed back, no day from its class through the hand-back has counted against it. No day extends a makeup twice.
4. A makeup is only offered at my child's level on the day of that class, and before it expires.
5. Each makeup can be used just once.
6. There's a seat for everyone who's expected at a class.
7. No other family can see or change my child's records, except that a seat which it frees may be booked for my waiting makeup. No reply tells it who is waiting or was booked.
8. No change gives a group two classes at overlapping times, unless one is canceled.
9. No seat stays free while it fits my waiting makeup, and the list never gives it to one that's behind mine.
10. The list only books a class that I could have booked myself, in a group that I chose, with the warning that I asked for.
11. A moved class is still one class, and never costs me two lessons, even if its term is sent again.
12. A move never makes my absence late if I reported it in time.
13. The list's bookings never stop the teacher from restoring my child's seat in a future class, when she does so by changing a placement or by undoing an absence or a break.
14. My used makeup never comes back expired.

## Other rules
Lessons and payments
- A student is charged for each class of her group that's held outside her agreed breaks, whether or not she comes. A lesson counts as used when its class starts.
- Payments are spent in the order that they were recorded, on the oldest unpaid classes first, whatever their `paid_on`.
- A block of lessons doesn't lapse by date. It lasts until its last lesson is used, so an interruption puts off the renewal date.
- The renewal date is in the past if lessons are owed, and is null if the timetable ends before her lessons do.
- A placement lasts until her next one. Its level is the group's, unless the teacher gives another. With no group she isn't charged, and with no level she's offered no makeups.
- A group's level never changes. A class can't be deleted while an absence or a booking names it, even one that the waiting list made. The teacher can move or cancel it.

Classes
- A request that would add a class overlapping one of the same group gets 409 `overlap`, which names the earliest such day, and adds nothing. One class may start when another ends, and different groups may overlap.
- A class with the same day and start as one that the group has, even a canceled one, is skipped and isn't an overlap. So is one with the day and start that any of its classes was first added with, though a class can still be moved to that time.
- A canceled class blocks nothing, but reinstating it gets the same 409 if it would overlap. A class in a closure still blocks.
- Overlapping classes that are already saved stay, are both charged, and block no other change.

Moving a class
- A moved class keeps its id, group, level, seats, absences and visitors. It's charged as a class of its new day, and a makeup for missing it counts its days from there. A move pauses no makeup, except as below.
- After 400 and 404, a move gets 409 `started` if the class has started or its new start isn't in the future, and then `class_off` if it's canceled or its new day is in a closure. Otherwise, sending the day and times that it has gets 204.
- A move gets 409 `overlap` if the class would overlap another of its group, and 409 if it would have more students than seats on its new day. It can take the very day and start of a canceled class.
- A class that's moved out of a closure is held. Bookings that the closure handed back stay handed back.
- A move hands back, as `unsuitable`, any booking that it spoils, in that class or another. If a visitor's only trouble is that it now overlaps another of her makeups that's to come, she stays in the moved class and gets the other back.
- A visitor can't stay if her makeup has expired by the new day, she's at another level, in that group or on a break then, or the class overlaps her own or is no longer after the one that she missed.
- If a move hands back a booking in the moved class, its makeup gains the week that starts on the day that the class left. The hand-back is decided without that week, so the class may then be offered to her, or booked by the list. The week stays whatever happens to the class afterward.
- A visitor who stays gets no week. Nor does a booking in another class, or one that was already handed back.
- A booking that the list made stays, even if the move leaves less warning than its wait asked for.

Breaks and absences
- A break only counts while it's agreed. One that the teacher enters is agreed at once, and she can change her answer later.
- A family can withdraw an agreed break before its first day, and an absence before its class starts. The teacher can do either at any time. An absence can't be withdrawn if its makeup is booked or has ever been used, even if it was handed back afterward, so the family keeps the makeup of a mistaken absence until it expires. Bookings that were handed back before their class are deleted with it.
- The exception is a booking that the list made. Until the missed class starts, the teacher can withdraw the absence, and that booking is deleted with it.
- An absence earns a makeup if it's reported 24 hours before the class, or the teacher excuses it. A makeup lasts 30 days. The teacher can change both numbers, and an absence keeps those that stood when it was reported. Its notice goes by the start that its class had then, so a move leaves it in time, or late, as it was.
- An absence from an unpaid class earns its makeup once the class is paid for. If its class is later canceled, closed or put in a break, she gets the lesson back in place of the makeup.

Makeups
- A makeup's days are counted from the day after the missed class, and it can be used through its last day. A pause that begins after that doesn't revive it.
- A canceled class of her own extends a makeup by its one day. If the class that a makeup was booked in is canceled or closed, that makeup is extended by the week that starts on its day, so that a weekly class comes round again. That week stays where it is if the class is moved afterward.
- It's for a class that starts after the missed one, and doesn't overlap her own class or another of her makeups.
- It's used when its class starts, whether or not she comes. Until then the booking can be withdrawn.
- If a change spoils a booking for a class that's to come, the makeup is handed back, and undoing the change doesn't book it again, unless it's waiting and that class fits.
- A used makeup is only handed back if its class is afterward canceled, closed or put in an agreed break, or if she's placed in its group from that day or earlier, so that it's charged as a lesson. Undoing that makes it used again, and hands back any booking that has been made with it since. The student keeps her seat in the first class meanwhile.
- The days from that class's day through the day of the hand-back, in Chennai, don't count against that makeup. That's the day on which the visit last went from used to handed back, whatever other reasons come and go. If the visit counts again, those days go too.
- So it comes back with the days that it had on the morning of that class. Whichever pauses are removed, then or later, it lasts at least through the first day after the hand-back that isn't paused for it. That holds for each hand-back with a recorded day, until its visit counts again.
- A visit that was already handed back before those days were recorded gets no days for that hand-back. Nor does a booking that's handed back before its class starts.
- If the makeup has been used again, undoing the change that handed it back gets 409, since one makeup would have given two classes. To go ahead, the teacher first enters a break for that student over one of the two days.
- If a backdated change means that a used makeup was never earned, the family keeps the class that it had, and isn't charged for it.

Waiting for a seat
- Only an `available` makeup can be given a wait. Sending it again replaces both the groups and the notice, and keeps her place.
- A makeup is waiting while it has a wait and is `available`. A class fits it if it's among its offers, belongs to one of the wait's groups, and starts at least the wait's `notice_hours` from now.
- Any change that leaves a waiting makeup with a class that fits books it before the reply, after handing back the bookings that it spoils.
- The makeup that expires soonest, as the change leaves it, goes first, and on a tie the wait that began first. Each takes the earliest class that fits, and then the lowest id. One that nothing fits holds nobody up.
- A wait ends when it's deleted, when its absence or any booking of its makeup is withdrawn, or when the makeup is used. A late hand-back doesn't restore it. Deleting it leaves any booking.
- Otherwise it stays, and keeps its age while its makeup is booked, expired or no longer earned. It can be deleted in any of those states.
- The list gives way when the teacher sets or deletes a placement, withdraws an absence, withdraws or declines a break, or lowers a group's or a class's seats. If that would overfill a class that hasn't started, the bookings that the list made there are handed back as `unsuitable`, the last made first, and only as many as needed. That includes one whose wait has been deleted. If any class would still be overfull, it's 409 and nothing changes.
- Bookings made by hand never give way. No other change takes a seat back, so neither a move nor a family's own withdrawal does.

Seats
- A student only takes one seat in a class, even if she visited it and was then placed in its group.
- An absence or an agreed break frees a seat for a makeup. Any change that would overfill a class, past or future, gets 409, even if it only withdraws that absence, unless the list's bookings give way to it. The teacher can add seats.
- A group's new seat count applies to every class that's added afterward, even one on a day before its `from`.

Limits
- Days are in the years 2000 to 2999. One request adds up to three years of classes.
- A payment buys up to 1,000 lessons, for up to 100,000,000 rupees. A class has up to 1,000 seats. Notice is up to 30 days, and a makeup lasts up to 366.
- A wait names 1 to 50 different groups, and asks for up to 720 hours of notice.
- A student can have 50 requests for breaks waiting. A family can make 200 changes an hour, on each copy of the server.
