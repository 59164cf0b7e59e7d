# Reviews

Each tells of the page as it was at that commit. The gaps that still stand are under Limits in README.md.

## 2027-01-08, at 9caf683

**No bug found.** I read the rules, forms and views, and drove the built page in Chromium with real
keys and clicks.

- **The proved rules:** 150 random trips, in both systems, against a separate model in exact
  fractions. They had mixed units, figures a ten-thousandth either side of the need, very large
  figures and overlapping rooms. All 426 days' verdicts and 2,974 rows of Figures agreed.
- **Typing:** 25 odd numbers, half-typed dates, Enter and Escape in the supplier's box, and
  `& # % <` in an email.
- **Doing it twice, and saved work:** double clicks on "Use this one" and "Mark as asked today", two
  tabs, a file opened twice or cut short, an old trip, and full or damaged storage.
- **The rest:** printing with long titles, time zones 25 hours apart, and a trip of 365 days and
  1,460 cards, which opened in about 3 s. No step in it took longer.

### Gaps for the owner to decide

Each follows from the rules as they're written, and I saw each one. The likeliest to hurt come first.

1. **Another room under a new title stays confirmed.** In the sample, retitle Garden room as "Attic
   room". The card and day 1 still read Confirmed, on the garden room's doors. README.md gives this
   limit, but the form says nothing.
2. **A booking in use can be dropped with no reminder to cancel it.** Delete the confirmed Garden
   room, or give it the supplier "Hotel Miramar". Nothing mentions the booking, and Hotel das Camélias
   has no letter. Switching to a backup does ask them to cancel.
3. **A backup "fits everywhere" without the spot that its card failed on.** Give Six bridges cruise a
   backup that fits. Then add a spot "Toilet door" of 50 cm to the cruise. Day 2 reads "Toilet door:
   21 cm too narrow" and offers the backup, whose toilet door nobody is asked about.
4. **A day after a night with no room can be confirmed with no way to get there.** Plan two days, each
   with just one measured and confirmed outing. Day 1 reads "Has a gap" and day 2 "Confirmed". No
   transfer to the second outing is demanded until a room is added.
5. **A new chair's preview leaves out a new misfit on a card that already has one.** In the sample,
   type a chair's width of 74 cm. Only Garden room is listed, though the cruise's lift door goes from
   a fit to "0.3 cm too narrow". The form had said "Any card that they change will be listed here."
6. **A request to cancel that was never sent reads "Last asked Jan 4".** Switch Garden room to a
   backup from another hotel. The old hotel's letter is only that request, and has the date of the
   earlier questions.
7. **The warning about damaged storage goes at the first save.** Cut the saved trips short, reload,
   and save any card of the sample. The old text is kept under the key `trips.unread`, but neither the
   page nor README.md says so.

### What README.md calls proved

In a scratch copy, each of these slips left all 217 claims proved, and was caught by a test.

- A yes never counts as lapsed (`Part.has_lapsed`), so asking again doesn't withdraw it.
- Every figure counts as just typed (`Draft.has_typed`), so Save carries an old route's curb to a new one.
- Entering a figure counts as entering the date asked (`Draft.has_entered_date_asked`), which drops a
  request to cancel.
- A day with no room is given no stops (`Day.of`), so its weakest link hides a misfit.

## 2027-01-08, again, at a3ad9fc

**One small bug.** I read the rules, forms and views, and drove the built page in Chromium where the
review above hadn't been. Apart from that bug, these all held:

- **Earlier entries:** chains of replaced, erased and renamed suppliers. Also 315 random steps, in
  which 236 saved forms each reopened as they had been shown. Every step was undone and redone exactly.
- **Saved work:** a page that's returned to by Back after another tab's change, and a new card in one
  tab with a new backup in another. Also a file with a byte order mark, a deleted trip brought back,
  and 61 trips.
- **Odd input:** NUL and broken characters in names, two own spots of one name, years of five and six
  digits, and a stay that runs past day 365.
- **The rest:** searching, sorting and filtering Figures while the trip changes, five browser
  languages, dragging by touch, and Undo during a drag. Also printing in dark mode or with a form open.

### Bug: a route's figures don't come back with a stop's old supplier

**Input.** In the sample, save each of these in turn.

1. Erase Six bridges cruise's supplier. Then give it "Gaivota Cruises" again.
2. Give Van to the quay a gate of 90 cm and a curb of 1 cm. Both count.
3. Give the cruise the supplier "Douro Boats". Then give it "Gaivota Cruises" again.

**Right answer.** The van has 90 cm and 1 cm again, as it does if step 1 is left out. README.md says
that a route's figures count again on "replacing a stop's new supplier with its old one". It makes an
exception for going back by way of a blank or the renaming tick, but step 3 uses neither, and the
figures were entered after the blank.

**What it did.** Both boxes are blank, and Rota Livre Vans' letter asks for both again. Repeating step
3 doesn't bring them back. It's rare, and in this case it errs on the safe side.

- A mended typo does the same. For step 1, save "Douro Boats", then "Gaivota Cruise", and then "Gaivota
  Cruises" with "It's the same supplier, renamed".
- It also goes the other way. Leave out step 2, and step 3 brings back the sample's 84 cm and 2 cm,
  which had stopped counting at step 1.

### More gaps for the owner to decide

Each follows from the rules as they're written, and I saw each one. The likeliest to hurt come first.

1. **A corrected figure doesn't reach a ride that copied it.** Save Van to the airport with another
   supplier. Give it "Rota Livre Vans" again, and answer "Is it the same vehicle as Van from the
   airport?" with "Copy its figures". Enter a gate and a curb that fit, and tick the confirmation. Then
   correct Van from the airport's limit to 200 kg. Day 1 doesn't fit, but day 4 stays Confirmed on the
   same van's 350 kg.
2. **One letter can ask a hotel to confirm and to cancel the same words.** Give Garden room a backup
   from Hotel das Camélias, leave its title, and use it. Question 8 asks them to confirm "Garden room
   (May 10, 2027 to May 13, 2027)", and question 9 to cancel Garden room for those dates. README.md
   says to change such a title, but the page doesn't.
3. **Ticking and unticking the confirmation erases a lapsed booking.** Give Garden room a backup from
   another hotel, and save the room with 2 nights. Open it, tick the box, untick it and save. Then use
   the backup. Hotel das Camélias isn't asked to cancel, as it is without those two clicks.
4. **Figures, filtered to one day, can show only fits on a day that doesn't fit.** Save a chair's width
   of 74 cm, and filter by day 4. All four rows fit, since Garden room's narrow bathroom door is listed
   only under day 1. README.md gives this limit, but the table doesn't.
5. **An opened file can't be told from the trip that it was saved from.** Save a trip as a file, change
   the chair, and open the file. Both trips have the same name, in Trips and in the question before
   deleting one, and the one that's now open is checked against the old chair.
6. **Two trips can't be open in two tabs.** Going to another trip in one tab takes the other tab there
   too, and closes its form with whatever was typed, though that trip hasn't changed.
