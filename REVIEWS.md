# Reviews

## 2027-01-08, after classes could be moved (b13c28e)
**No bug found.** Five cases follow NOTES.md but could hurt a family or the teacher, and are below for the owner to decide.

### What was tried
All of it was over HTTP, on `stet run`. Days were made to pass by shifting every date in a scratch database.
- About 5,000 random steps in 38 small schools, with 351 moves among them. Renewals, expiration dates, offers and bookings agreed with a model written apart from the project's. No class was overfull, no seat stayed free while it fit a waiting makeup, and no refusal changed anything. Only 15 of the hand-backs came after their class had started.
- Odd days, times, names, amounts, ids, fields and pages, another family's token, no token, and idempotency keys that were repeated or reused. Nothing got a 500.
- Two moves racing with a booking, a closure and a payment that was sent twice, 25 times over. Then a restart, which kept the records, the tokens and the idempotency key.
- 450 students with three years of classes, 11,700 absences and 242 makeups waiting. A change took under a second, a three-year term 2 s, and a backdated month's closure 4 s. Changes take turns, so when 30 families reported absences at once, all succeeded, but the last took 24 s. With 150 students it took 7 s.

### For the owner to decide, worst first
Each has the groups and students of the ticket for moving a class, in 2030: Meera on Tuesdays, and Kavya and Divya filling the Friday group.

1. **A term that's sent again charges for a moved class's old day too.** Move March 15 to March 16. Then extend the Friday term by sending March 1 to June 30. That gets 201 with 5 added, where June has 4 Fridays, since March 15 is back. Kavya's 4 lessons now cover March 1, 8, 15 and 16, and she renews on March 22 in place of March 29. Only the count warns the teacher. If the class was moved by half an hour on its own day, the whole term gets 409 `overlap` instead. Should a term skip the time that a class was moved from? This is the second open question in NOTES.md, and it goes against the aim of rule 11.

2. **Moving a class by a day can cost a visitor her makeup, where canceling it wouldn't.** Meera misses March 12, and a closure on March 20 makes her makeup last until April 12. She books April 12, which Kavya will miss. That morning the hall is taken, and the teacher moves the class to April 13. It gets 204, Meera's booking is `unsuitable`, and her makeup expires that day with no offers. Had the teacher canceled the class, it would last until April 19. The ticket says that visitors stay booked, and the first open question in NOTES.md says that she "gets her makeup back", but it may have no days left. Should she keep her seat, or get the week that a cancellation gives?

3. **A backdated change of group can still make one class cost a lesson and a makeup.** Meera misses March 5, and her class of March 19 is canceled, so her makeup lasts until April 5. The Friday group is given more seats, and she uses it there on April 5. On April 8 the teacher records that she joined that group from March 15. April 5 is now a paid lesson, and the makeup comes back `expired`, dated April 4, because the canceled Tuesday is no longer hers. NOTES.md allows this when a pause "has since been removed", but here the one change does both, and rule 2 says that no class costs both. Should a used makeup always come back with at least a day?

4. **Moving a missed class can take away its makeup, and the seat that was booked with it.** Meera has 4 lessons paid, misses March 26 with notice, and books April 12. The class of March 26 is moved to April 4, as in the ticket's case 2. It's now her fifth lesson, so her absence is `unpaid`, she has no makeup, and her booking is `unsuitable`. By NOTES.md, renewing brings back the makeup but not the seat. Likewise, if she misses March 12 and books March 15, moving March 12 to March 16 hands that booking back. Should such bookings stand?

5. **A move can spend a makeup with no warning.** Meera waits for the Friday group with 72 hours of notice, and the list books March 15. On March 10 the class is moved to start a few seconds later, and her makeup is then `used`. The booking can't be withdrawn, and the class can't be moved back. No message is sent, so any move to an earlier day can do this to a family that has already checked its bookings. Should a move hand back a booking when it leaves less warning than the wait asked for?
