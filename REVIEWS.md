# Reviews

## 2027-01-08, at 9caf683

**No bug found.** I read the rules, forms and views, and drove the built page in Chromium with real
keys and clicks.

- **The proved rules:** 150 random trips, in both systems, against a separate model in exact
  fractions. They had mixed units, figures a ten-thousandth either side of the need, very large
  figures and overlapping rooms. All 426 days' verdicts and 2,974 rows of Figures agreed.
- **Typing:** 25 odd numbers, half-typed dates, Enter and Escape in the supplier's box, and
  `& # % <` in an email.
- **Doing it twice, and saved work:** double clicks on "Use this one" and "Mark as asked today", two
  tabs, a file opened twice or cut short, an old trip, and full or damaged storage.
- **The rest:** printing with long titles, time zones 25 hours apart, and a trip of 365 days and
  1,460 cards, which opened in about 3 s. No step in it took longer.

### Gaps for the owner to decide

Each follows from the rules as they're written, and I saw each one. The likeliest to hurt come first.

1. **Another room under a new title stays confirmed.** In the sample, retitle Garden room as "Attic
   room". The card and day 1 still read Confirmed, on the garden room's doors. README.md gives this
   limit, but the form says nothing.
2. **A booking in use can be dropped with no reminder to cancel it.** Delete the confirmed Garden
   room, or give it the supplier "Hotel Miramar". Nothing mentions the booking, and Hotel das Camélias
   has no letter. Switching to a backup does ask them to cancel.
3. **A backup "fits everywhere" without the spot that its card failed on.** Give Six bridges cruise a
   backup that fits. Then add a spot "Toilet door" of 50 cm to the cruise. Day 2 reads "Toilet door:
   21 cm too narrow" and offers the backup, whose toilet door nobody is asked about.
4. **A day after a night with no room can be confirmed with no way to get there.** Plan two days, each
   with just one measured and confirmed outing. Day 1 reads "Has a gap" and day 2 "Confirmed". No
   transfer to the second outing is demanded until a room is added.
5. **A new chair's preview leaves out a new misfit on a card that already has one.** In the sample,
   type a chair's width of 74 cm. Only Garden room is listed, though the cruise's lift door goes from
   a fit to "0.3 cm too narrow". The form had said "Any card that they change will be listed here."
6. **A request to cancel that was never sent reads "Last asked Jan 4".** Switch Garden room to a
   backup from another hotel. The old hotel's letter is only that request, and has the date of the
   earlier questions.
7. **The warning about damaged storage goes at the first save.** Cut the saved trips short, reload,
   and save any card of the sample. The old text is kept under the key `trips.unread`, but neither the
   page nor README.md says so.

### What README.md calls proved

In a scratch copy, each of these slips left all 217 claims proved, and was caught by a test.

- A yes never counts as lapsed (`Part.has_lapsed`), so asking again doesn't withdraw it.
- Every figure counts as just typed (`Draft.has_typed`), so Save carries an old route's curb to a new one.
- Entering a figure counts as entering the date asked (`Draft.has_entered_date_asked`), which drops a
  request to cancel.
- A day with no room is given no stops (`Day.of`), so its weakest link hides a misfit.
