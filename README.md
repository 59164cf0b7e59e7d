# Clearway

Clearway is a trip board for a travel agent whose client uses a wheelchair. A hotel's word that it's
accessible tells you very little, so the page compares real measurements with that one chair. You make
a card for each transfer, room and outing, and it moves from Suggested through Asked and Measured to
Confirmed as its supplier answers. The page finds each day's weakest link, writes each supplier's
unanswered questions as a letter, and rechecks everything if the chair changes.

It runs in the browser, with no server, and keeps its trips there. It's written in Stet, whose pages
are experimental, and it has only been tried in Chromium.

## Starting it

You need Stet, and Node 22.15 or later. Run this at the top of the project, and open the address that
it prints.

    stet run --watch

### An example, from a letter to a confirmed card

The page opens on a made-up trip, Four days in Porto. On day 3, Tile museum is at Asked, since two of
its figures are missing and its date isn't confirmed.

1. Open **Questions**, which counts 21. This is the letter to the museum. You'd send it with **Copy**
   or **Email**, and then press **Mark as asked today**.

   ```
   Dear Casa do Azulejo Azul,

   I'm planning a trip for a client who uses a wheelchair.
   - Doors and ramps must be at least 71 cm (28 in) wide.
   - No step can be higher than 4 cm (1½ in).
   - Lifts and ramps must carry 220 kg (486 lb), for the client and chair together.

   Tile museum (May 12, 2027)
   1. What is the measured clear width of the narrowest door or passage inside?
   2. What is the weight limit of the lift? If it isn't needed, please say so.
   3. Can you confirm this booking as given here?

   Thank you.
   ```

2. Say that they answer that the passage is 32 inches wide, the lift takes 300 kg, and the date is
   fine. Under their letter, click **Tile museum** to open its card.
3. Type `32` for **Narrowest passage**, and pick the unit `in`. Its row reads "10.2 cm to spare".
4. Type `300` for **Lift limit**. Its row reads "80 kg to spare", and the card reaches Measured.
5. Tick **The supplier has confirmed May 12, 2027**, and press **Save**. The letter goes, and
   Questions counts 18.
6. Open **Days**. Tile museum is now Confirmed. Day 3 still reads "Has a gap", because no transfer
   leads from the museum to Fado dinner.

### Your own trip

Choose **New trip** from **Trips**, and record the chair's width, its step tolerance, and the weights
of the chair and the traveler. In **Days**, add a card for each part of the trip, and drag the cards
into order. Each day shows its weakest link, and any missing transfer or room. Then work through the
letters, as in the example. **Board** shows the cards by stage, and **Figures** lists every measurement.

## What is proved, and what is only tested

Stet's prover shows that the four rules of SPEC.md hold for every trip and every chair.

1. **An unknown measurement never counts as a fit.** A measurement is unknown if the supplier's figure
   or the traveler's is missing. Every card needs a width, a step, each spot that you've added, and a
   weight limit unless it's marked as having no lift. It's only tested which spots each kind of card
   has, and whether each is a door, a step or a load.
2. **Unit conversion never rounds in the trip's favor.** The units have their exact ratios, and a
   comparison doesn't round at all. What's converted or worked out for you to read is rounded against
   the trip, so a misfit still reads as one. The units' symbols are only tested, as is writing
   quarters as ¼, ½ and ¾.
3. **A day is confirmed only when every part and every transfer between parts is.** It's confirmed
   exactly when it has stops, all of them are confirmed, a transfer joins each two places, and it has
   a room for the night or is the last. Its stops are last night's room, its own cards in their order,
   and the way back to tonight's room. So after a night with no room, it needs no transfer to its
   first place.
4. **Weight checks include both the traveler and the chair.** A limit fits exactly when it's at least
   the two together.

The proofs are about the rules in site/src/rules, and cover calls that return. **What the page does
with those rules is only tested.** That includes that each view, form, button and letter uses the right
rule, and shows and saves its answer. It also includes dragging, Undo, storage, files, old trips and
printing, which is read back from Chromium's PDF of each view. Nothing can check that a supplier
measured correctly.

Many of the detailed rules are proved too, and [the last section](#what-else-is-proved) says which.

## The rules in detail

A *spot* is something to measure, and a *misfit* is a figure that won't do for the chair. A *ride* is
a transfer. A *yes* is a supplier's confirmation, and its *terms* are what they agreed to.

### Fits and days

SPEC.md leaves these open, so the page decides them.

- **A door needs clearance** beyond the chair's width. It starts at 5 cm or 2 in, and can't be zero.
- **"No lift is needed"** is an answer that you have to tick. A blank limit is unknown.
- **Slopes, turning space and bed heights aren't checked.** You can give a card more widths, steps and
  limits of your own.
- **A card's dates count** once its supplier has confirmed the booking for them.
- **A day runs from last night's room to tonight's,** so the way back needs a transfer, as does a short
  roll along the street. An overnight train or flight needs a room card. No transfer is demanded
  before the trip's first place or after its last.
- **The weakest link** is a misfit, or else a gap, an unknown, or an unconfirmed date, or else the
  tightest fit. Margins are compared in proportion, so that a door can be ranked against a lift.
- **Change the chair** lists the cards whose standing would change, before you save it. A card's
  standing is the worst that's true of it: a misfit, an unknown, an unconfirmed date, or none of those.

### Numbers

- **What the page works out is rounded,** in every view, form and letter, and on paper. That's a
  converted figure, what the traveler needs, and a margin. Inches go in quarters, as in "32¼ in",
  pounds and kilograms are whole, and centimeters go in tenths.
- **It's rounded against the trip.** A door, a limit, the step that the chair takes and room to spare
  go down. A step, the width and weight that are needed, and a shortfall go up. So a bare fit reads
  "0 in to spare", and a near miss "¼ in too narrow".
- **A figure that's shown in the unit that you typed it in keeps all of its digits,** as a decimal.
  That goes for the traveler's own too, so a step tolerance of 1.3 in reads "1.3 in or less". The door
  and the limit that they need are sums, and are rounded.
- **A figure's box** takes 82, 81.5 or 31 7/8. It also takes ¼, ½ or ¾, alone or after a whole
  number, with or without a space between. "31½" is then shown as 31.5.

### Changing a supplier

A card's figures, its no-lift tick, what they claim, the date asked and the yes belong to the supplier
that they came from. The form always shows what Save will store.

- **Saving with another supplier, or with none,** drops all of those. The title, the place in the
  trip, the nights and your own spots stay.
- **What you enter before that Save** is the new supplier's, whether you enter it before or after
  the name. Picking a unit doesn't make an old number theirs.
- **Cancel, Undo or typing the old name back** restores the old answers. What you entered under
  the new name doesn't go to the old one. But typing the old name back keeps what you entered before
  you changed it, so use Cancel to be rid of that.
- **Names that differ only in capitals** are one supplier, and get one letter. Accents count.
  Naming a supplier on a card that had none keeps its answers.
- **For a mended typo or a new name,** tick "It's the same supplier, renamed". That keeps the
  old answers, apart from those that you've just entered afresh. An earlier yes lapses, as it does for
  a change of capitals. The tick holds only for the name that was typed, and never for a blank. If you
  go on to enter an answer under another name, it has to be ticked again.

### Vehicles and routes

A ride's ramp width, its limit and the no-lift tick are the *vehicle's answers*, and hold wherever it
goes. Its gate, its curb and your own spots on it describe its route.

- **The route changes** when a stop on either side comes, goes, becomes another card, or loses its
  answers to a change of supplier. New dates, a new title, a renamed supplier or a stop's first
  supplier don't change it. A stop can be another transfer.
- **On a changed route,** the route's figures are not measured, and the letter asks for them again.
- **They count again** on Undo, or if you put the cards back. That includes replacing a stop's new
  supplier with its old one, whatever happened before the old one was replaced. It doesn't include
  going back by way of a saved blank or the renaming tick.
- **What you enter** is for the route that the card has when you save. One figure for a new route
  replaces all of the old route's, and erasing a spot's figure erases it for both. Picking a unit
  doesn't enter a number.

The page can't know which of a supplier's rides share a vehicle, so it asks.

- **"Copy its figures"** brings the vehicle's answers, and the names of your own spots, from another of
  the supplier's rides that has any such answer. The answers count only for that ride's supplier.
- **When you change the vehicle's answers on a ride that had any,** its form names each other ride from
  that supplier whose three answers are what this one's were. Figures go by size, so 800 mm is the same
  as 80 cm.
- **A tick, which starts off, corrects those rides too,** in the same step of Undo. They get just the
  vehicle's new answers, including one that you've erased.
- **No ride is named** if you replace or erase the supplier, or the ride names none. If you rename
  them, the form names their rides under either name.

### Bookings

- **A yes lapses** if the card's dates or supplier change. A ride's also lapses if a stop beside it
  becomes another card, or gets another name or supplier, even by renaming. A room goes by its hotel,
  if it names one, and any other stop by its title. The letter and the tick give both the name and the
  supplier.
- **Changing the plan back restores it,** unless you've recorded that the supplier was asked about
  that card meanwhile, on the letter, the board or the form. That withdraws the yes, and then only Undo
  or a new yes confirms the card.
- **In the form,** entering the date asked counts if the yes had lapsed when you opened it, or has when
  you save. Erasing the date doesn't count.
- **You're warned before a card or a backup loses a yes to deleting or to a change of supplier,** even
  if the yes has lapsed or been withdrawn. The warning names the supplier, and gives the booking as they
  agreed to it. Deleting asks you once, for a card and its backups together. Replacing or erasing the
  supplier warns in the form, before Save, and renaming doesn't. After either, no letter asks them to
  cancel, so write to them yourself.

### Backups

**Add backup,** on a card in Days, keeps another supplier beside it, or another room or vehicle from
the same one. A backup's title opens its form.

- **It has to name a supplier.** It starts with the card's title and the names of your own spots, and
  no answers. After that they're all its own, and the rules above on suppliers and routes apply.
- **A new spot of your own on the card** goes to each of its backups that lacks it, not measured, in the
  same step of Undo. Removing it from one leaves the others alone. Two spots are the same if they have
  just the same name, and are both widths, steps or limits.
- **Among a card and its backups, two from one supplier need different titles,** by more than capitals.
  Neither's form can be saved otherwise.
- **It shares the card's kind, day, nights and place,** so it moves and is deleted with the card.
- **It's judged against the current chair,** and goes no further than Measured. It never affects a
  day, or another card's route or booking.
- **It neither gives nor takes a vehicle's correction.** "Copy its figures" never copies from it, nor
  to it from its own card.
- **Days** shows it under its card, and **Board** only counts it. **Figures** and **Change the chair**
  list it, marked as a backup.
- **Its questions go in its own supplier's letter,** which doesn't say that it's a backup. They ask for
  its missing figures, unless it has a misfit, and never for a booking.
- **A weakest link that's a card's misfit offers a backup** that fits everywhere, and has each spot of
  your own at which the card is a misfit. Of several, it's the one whose tightest fit has most to spare,
  in proportion, and on a tie the first listed.
- **"Use this one", on any backup, trades its place with the card's,** as one step of Undo. Each keeps
  its title, spots and answers. For the transfers beside it the stop has become another card, even with
  the same supplier, and switching back is putting the cards back.
- **You can switch away from a card that names no supplier.** It becomes a backup with none, which
  keeps its answers, and its form can't be saved until it has one.
- **A backup with a yes on record is still to be canceled,** even if the yes had lapsed or been
  withdrawn. Days says so, and its one question asks for that, and gives the booking as it was agreed.
  A ride's request names the agreed stops, even one that's no longer in use.
- **Recording that they were asked ends that,** on the letter or by entering the date in the backup's
  form. Then only Undo brings the yes back. Until then, switching back restores it if its terms stand.

### Letters, printing and files

- **Letters** give the total weight, and neither the traveler's own weight nor their name. They do
  quote titles, and a driver's names the stops on each side and their suppliers, so keep the name
  out of those.
- **Printing** gives the view that's open. No card is cut in two, and Figures prints every row that its
  search and filters leave. Each letter has sheets of its own, which don't show the traveler's name or
  own weight.
- **Trips** saves a trip as a file, and opens one. If you drop several files at once, it adds each saved
  trip and names each file that isn't one.
- **A change in another tab** closes an open form and clears Undo, so that neither can erase it.

## Limits

- **A new title keeps a card's answers,** since the page can't tell it from a mended typo. The card
  stays confirmed, and the form doesn't warn you. So another room or vehicle from the same supplier
  needs a backup or a new card.
- **A day after a night with no room can be confirmed with no way to get there.** The day before has a
  gap, but no transfer to the next day's first place is demanded until you add the room.
- **A new chair's preview leaves out a new misfit on a card that already has one,** since that card's
  standing doesn't change.
- **Ticking and then unticking the confirmation erases a lapsed booking,** once you save. Then nothing
  warns you of it, and its supplier is never asked to cancel.
- **A request to cancel can read "Last asked" before you've sent it.** That's the date of the
  supplier's earlier questions.
- **Figures lists a room under its check-in day** alone. So filtered to a later day, it can show only
  fits though the room doesn't fit.
- **An opened file has the same name as the trip that it was saved from,** in Trips and in the question
  before deleting one. It has the chair that it was saved with, so rename one to tell them apart.
- **Two trips can't be open in two tabs.** Going to another trip in one tab takes the other there too,
  and closes its form with whatever was typed.
- **The warning about damaged storage goes at the first save.** The text that couldn't be read stays in
  the browser's storage under the key `trips.unread`, but the page doesn't say so.
- **A close fit can look like a miss,** since its figure and the need are rounded apart. A 4 cm step
  reads "1¾ in" beside a 4 cm tolerance's "1½ in or less". Go by the margin, which is "0 in to spare".
- **"1.000" reads as one,** and not as a thousand.
- **A backup's letter quotes its title,** which starts as its card's. Change one that names the card's
  supplier.
- **A firm that drives to a stop and is also a backup for it** learns who's in use there, as any driver does.
- **A trip from an earlier version may not record who gave a figure,** for which route, or whether a
  supplier was asked after a lapse. So the page takes each card's answers to be for the supplier and
  the plan that it was saved with, and a lapsed yes can still come back.
- **An older trip can have a card and a backup with one supplier and one title.** Their letter can't
  tell them apart until you retitle one.
- **An earlier version drops the backups when it saves,** or can't read the trip at all. So reload any
  tab that still has one open.

## Working on it

    stet prove                # proves the claims
    stet test --scripts       # runs the tests, some of which need Chromium and Python 3
    slow/plant_mistakes.py    # sees that they catch some 100 planted mistakes, which is slow

A card saves only facts. Its stage is worked out from those and the current chair each time, which is
how a new chair rechecks everything. All of the code is in site/src.

- **rules/** has the rules and their claims. Start with card.stet, part.stet and trip.stet. A form's
  edits are kept by draft.stet, and save.stet says what Save stores.
- **store.stet** keeps the trips and Undo, and **views/** and **forms/** draw the page.
- **helpers/** has what the page tests share. steps.tests acts on the page and readings.tests reads it.
  words.tests has its labels, porto.tests has the sample's names, and checks.tests has the few steps
  with expects of their own.

Of Stet's parts, it uses the look, icons, sortable, data_table, undo, uploads, dialog, toasts, tabs,
menus, tooltips, shortcuts and combobox. None that fitted was left out. The drawings are its own SVG.

## What else is proved

Each sentence below is proved, unless it says otherwise. Which spellings are one supplier is left to
Stet's `unicode.name_key`. It's only tested that Save applies these rules in the right order, and that
a form tells what you entered from what was there already, such as an old curb or date asked.

- **Doors and steps.** A door fits exactly when it takes the chair plus its clearance, and a step
  exactly when it's within the tolerance.
- **Typed numbers.** One that's accepted is kept exactly, and written back exactly in its own unit. Any
  below 100,000 is accepted if it's in digits with up to four after a point, or is ¼, ½ or ¾, alone or
  after a whole number. It's only tested which commas and other fractions are accepted, and that a figure
  is written as a decimal.
- **A confirmed card.** A card is confirmed exactly when it's in use, every spot fits and its yes is for
  its current terms. A move on the board changes no figure.
- **The weakest link.** It's a fit exactly when the day is confirmed. Among the stops and gaps that the
  day lists, a misfit comes first and then a gap, and it's a date only if every measurement fits. It's
  only tested that an unconfirmed day lists them all, and how margins are ranked.
- **A new chair.** The preview counts the days that would be confirmed, and lists just the cards and
  backups whose standing changes.
- **Suppliers.** A replaced or erased supplier's answers are dropped, and typing the old name back
  restores those that weren't changed under it. An answer that you enter changes no other, and is kept
  under any name but a replaced supplier's. Picking a unit changes no number, and a yes is in the name
  that's saved. Telling a typed number from a picked unit is only tested.
- **Questions.** A card in use asks for just its missing figures, for another way at each misfit, and
  for dates exactly when they aren't agreed and it has no misfit. A backup asks as its rules above say,
  and nobody else is asked to cancel. Each that has questions is in one letter, its own supplier's. The
  letters' words are only tested, and so is what they don't give away.
- **Routes.** A route's figures count only between the cards and suppliers that are recorded with them,
  and a typed one counts on the route that's saved. A stop has another supplier exactly when saving it
  drops its answers, and putting the old one straight back restores the route. It's only tested that
  other ways back do, and that new dates and titles change no route.
- **Copying.** It brings no answers but the vehicle's, and those only for their ride's supplier. Which
  ride it copies from is only tested, as is bringing your own spots.
- **Corrections.** Rides are named only for changed answers on a ride in use that had some, and whose
  supplier isn't replaced. Each of that supplier's other rides with the same answers is then named. Only
  the tick corrects them, and it changes nothing else, nor any other vehicle or firm. It's only tested
  whether a ride had answers, that figures go by size, that a ride with no supplier is never named, and
  that the tick starts off.
- **A yes.** It never confirms other terms, and counts again if its own come back, unless it was
  withdrawn. Asking the supplier withdraws one that's found to have lapsed, removes a backup's, and
  leaves any other. Finding that it has lapsed is only tested, as is the wording of terms.
- **Warnings.** Each yes that deleting would lose is in the list to warn of. A form has a booking to warn
  of exactly when the supplier of a card with a yes is replaced or erased. It's only tested that the page
  shows those bookings, and no others.
- **Deleting.** No card is deleted unless that list was empty or you've agreed in a dialog, and no trip
  unless you've agreed. Both rest on Stet's experimental model of a page. It's only tested that the trip
  is the one that was asked about.
- **Editing.** Apart from a correction, saving, moving or deleting a card leaves the other cards as they
  were, and in their order. A moved card changes only its day, and lands where it was sent. A card that's
  new to a day goes last, or just before the card there that it was meant to precede. It's only tested
  that a drag or a gap's button names the right place.
- **Backups.** They change no day, and are never confirmed. Each has its card's kind, day, nights, route
  and chair. Saving one changes no card and no other backup. Saving a card gives its backups only its new
  spots, and deleting it deletes just its own. What a backup starts with is only tested, as is refusing
  one with no supplier or a shared title.
- **Switching.** A backup and its card trade places, each with all of its own answers, and switching
  straight back gives the very same trip. A backup with no yes isn't confirmed by being put to use. It's
  only tested that the rides beside it regain their answers with other changes in between.
- **The offered backup.** It's the one that the rule above gives, so it fits at each of your own spots
  that the card fails on. The ranking of its margins is only tested.

When a saved trip is read, it's checked at run time that its figures are in range, that no two of its
cards or backups share an id, and that each backup has its card.
