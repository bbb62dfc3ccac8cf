# Reviews

## 2027-01-08, after classes could be moved (b13c28e)
**No bug found.** Five cases follow NOTES.md but could hurt a family or the teacher, and are below for the owner to decide.

### What was tried
All of it was over HTTP, on `stet run`. Days were made to pass by shifting every date in a scratch database.
- About 5,000 random steps in 38 small schools, with 351 moves among them. Renewals, expiration dates, offers and bookings agreed with a model written apart from the project's. No class was overfull, no seat stayed free while it fit a waiting makeup, and no refusal changed anything. Only 15 of the hand-backs came after their class had started.
- Odd days, times, names, amounts, ids, fields and pages, another family's token, no token, and idempotency keys that were repeated or reused. Nothing got a 500.
- Two moves racing with a booking, a closure and a payment that was sent twice, 25 times over. Then a restart, which kept the records, the tokens and the idempotency key.
- 450 students with three years of classes, 11,700 absences and 242 makeups waiting. A change took under a second, a three-year term 2 s, and a backdated month's closure 4 s. Changes take turns, so when 30 families reported absences at once, all succeeded, but the last took 24 s. With 150 students it took 7 s.

### For the owner to decide, worst first
Each has the groups and students of the ticket for moving a class, in 2030: Meera on Tuesdays, and Kavya and Divya filling the Friday group.

1. **A term that's sent again charges for a moved class's old day too.** Move March 15 to March 16. Then extend the Friday term by sending March 1 to June 30. That gets 201 with 5 added, where June has 4 Fridays, since March 15 is back. Kavya's 4 lessons now cover March 1, 8, 15 and 16, and she renews on March 22 in place of March 29. Only the count warns the teacher. If the class was moved by half an hour on its own day, the whole term gets 409 `overlap` instead. Should a term skip the time that a class was moved from? This is the second open question in NOTES.md, and it goes against the aim of rule 11.

2. **Moving a class by a day can cost a visitor her makeup, where canceling it wouldn't.** Meera misses March 12, and a closure on March 20 makes her makeup last until April 12. She books April 12, which Kavya will miss. That morning the hall is taken, and the teacher moves the class to April 13. It gets 204, Meera's booking is `unsuitable`, and her makeup expires that day with no offers. Had the teacher canceled the class, it would last until April 19. The ticket says that visitors stay booked, and the first open question in NOTES.md says that she "gets her makeup back", but it may have no days left. Should she keep her seat, or get the week that a cancellation gives?

3. **A backdated change of group can still make one class cost a lesson and a makeup.** Meera misses March 5, and her class of March 19 is canceled, so her makeup lasts until April 5. The Friday group is given more seats, and she uses it there on April 5. On April 8 the teacher records that she joined that group from March 15. April 5 is now a paid lesson, and the makeup comes back `expired`, dated April 4, because the canceled Tuesday is no longer hers. NOTES.md allows this when a pause "has since been removed", but here the one change does both, and rule 2 says that no class costs both. Should a used makeup always come back with at least a day?

4. **Moving a missed class can take away its makeup, and the seat that was booked with it.** Meera has 4 lessons paid, misses March 26 with notice, and books April 12. The class of March 26 is moved to April 4, as in the ticket's case 2. It's now her fifth lesson, so her absence is `unpaid`, she has no makeup, and her booking is `unsuitable`. By NOTES.md, renewing brings back the makeup but not the seat. Likewise, if she misses March 12 and books March 15, moving March 12 to March 16 hands that booking back. Should such bookings stand?

5. **A move can spend a makeup with no warning.** Meera waits for the Friday group with 72 hours of notice, and the list books March 15. On March 10 the class is moved to start a few seconds later, and her makeup is then `used`. The booking can't be withdrawn, and the class can't be moved back. No message is sent, so any move to an earlier day can do this to a family that has already checked its bookings. Should a move hand back a booking when it leaves less warning than the wait asked for?

## 2027-01-08, a second look at the same code (6510ce0)
**One small bug,** in replacing a family's token. None was found in lessons, makeups or seats. Four more cases follow NOTES.md, and are below for the owner to decide.

### What was tried
All of it was over HTTP, on the built program and the real clock, and chosen because the review above didn't try it.
- Upgrades from three earlier builds (12dfd7d, f430265 and 8cb6f07), each with used, handed-back and called-off bookings, and with two new copies starting at once. About 290 replies each were the same afterward, and the old classes could be moved. A dump and restore changed none either. An old copy that's left running gets 500 for an absence, as README.md warns.
- 1,800 changes on two copies, with six kills and four attempts to cut busy database connections, retrying by idempotency key. Nothing was lost or doubled, no class was overfull, and no seat stayed free while it fit a waiting makeup.
- 120 cancellations, moves, breaks and withdrawals, sent within 12 ms of the start of their class.
- Each route that changes something, repeated with its key after later changes. Also a sibling's makeup, another child's ids under one's own path, a replaced token, and the hourly limit.
- Pages of 1, 2 and 7 over tied rows, and a break and a closure that last until 2999.
- Correcting a mistaken payment, closure, break and absence while makeups were waiting.
- Eight years of a school, with 960 students, 20,921 classes and 9,779 waits, nearly all of them expired. The upgrade, and each of five kinds of change, took under half a second.

### The bug
1. **A request for a token is carried out again, though it has the same `Idempotency-Key`.**
   - Input: as the teacher, send `POST /families/1/token` twice, with `Idempotency-Key: k1` both times. Then `GET /students` with the token from the first reply.
   - Right answer: 200. README.md says that a change that's sent again with the same key "is only made once", and neither it nor NOTES.md makes an exception.
   - What it did: the repeat got 201 with a different token, and the first token then got 401. So a repeat that arrives late locks out a family that has been given the first token. A comment in the code shows that this is deliberate, but a user isn't told. Every other route kept the promise.

### For the owner to decide, worst first
The first three have the ticket's groups and students, in 2030, with 12 lessons paid. Anu and Priya are also in the Tuesday group, where a case names them.

1. **Adding a seat doesn't let a student back into her own class while others are waiting.** Meera, Anu and Priya miss March 12, and wait for the Friday group. Kavya reports her absence from March 15 by mistake, Meera is booked at once, and withdrawing the absence gets 409. NOTES.md says that "the teacher can add seats", but the third seat goes to Anu, and it's 409 again. The teacher withdraws Meera's booking, which ends her wait, and that seat goes to Priya. It's still 409. A mistaken break gets the same 409, whether it's deleted or declined. Should the list's bookings give way when the teacher undoes an absence or a break, as they do for a placement?

2. **Correcting a mistake can give away a seat that was booked by hand.** Meera misses March 12 and books March 15, which Kavya will miss. Anu misses March 5, and waits for the Friday group. The amount of Meera's payment is wrong, so the teacher deletes it and enters it again. Meera's booking is now `unsuitable`, Anu has the seat, and neither reply says so. Entering a closure for March 15 and deleting it also gives Anu the seat. Should a payment be editable, or should the teacher be told which bookings a change handed back?

3. **How long a makeup lasts depends on the order in which classes are canceled.** The Friday group has 3 seats. Meera misses March 12 and waits, and the list books March 15. The teacher cancels the five Fridays from March 15 to April 12. Going earliest first, the list books each in turn, so the makeup lasts until May 16 and is booked on April 19. Going latest first, it expires on April 18, a day before that group meets again. Should a waiting makeup get the same days either way?

4. **A payment that's recorded late can earn a makeup that has already expired.** Meera has 4 lessons paid for Tuesdays from November 3, 2026, and is excused from December 1, so that absence is `unpaid`. On January 8 the teacher records her next payment, with `paid_on` November 30. The makeup first appears then, as `expired` on December 31. The family paid in time, and never had a day on which it could book. Should the days before the payment was recorded count against it, when those before a late hand-back don't?
