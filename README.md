# Clearway

A trip board for a travel agent whose client uses a wheelchair. It takes each transfer, room and
outing from suggested to confirmed by comparing real measurements with that one chair. It runs in
the browser, with no server, and keeps its trips there. It's written in Stet, whose pages are
experimental, and has only been tried in Chromium.

    stet run --watch          # serves it, with Node 22.15 or later
    stet prove                # proves the claims
    stet test --scripts       # runs the tests, some of which need Chromium and Python 3
    slow/plant_mistakes.py    # sees that they catch some 100 planted mistakes, which is slow

## Using it

It opens on a made-up trip. Start your own from **Trips**, which also saves and opens files.
Drop several at once, and it adds each saved trip and names each file that isn't one.

1. Record the chair's width, its step tolerance, and the weights of the chair and the traveler.
2. In **Days**, add a card for each part of the trip, and drag them into order. Each day shows its
   weakest link, and any missing transfer or room.
3. **Questions** has a letter for each supplier who owes an answer. Send it, and mark it as asked.
4. Open a card to type in the answers, in the supplier's own units, and tick that they've confirmed.
5. **Board** shows the cards by stage, and **Figures** lists every measurement.

**Change the chair** shows which cards would change their standing, before you save it. A card's
standing is the worst that's true of it: a misfit, an unknown, an unconfirmed date, or none of those.
So a card that already has a misfit isn't listed for gaining another.

**Printing** gives the view that's open. No card is cut in two, and Figures prints every row that its
search and filters leave. Each letter has sheets of its own, which don't show the traveler's name or
own weight.

## Numbers

- **What the page works out is rounded:** a converted figure, what the traveler needs, and a margin.
  Inches go in quarters, as in "32¼ in" and "¾ in", pounds and kilograms are whole, and centimeters
  go in tenths. That holds in every view, form and letter, and on paper.
- **It's rounded against the trip.** A door, a limit, the step that the chair takes and room to spare
  go down. A step, the width and weight that are needed, and a shortfall go up. So a bare fit reads
  "0 in to spare", and a near miss "¼ in too narrow". Whether it fits is decided without rounding.
- **A figure that's shown in the unit that you typed it in keeps all of its digits,** as a decimal.
  So do the traveler's own figures. The step that they need is their tolerance itself, so one of
  1.3 in reads "1.3 in or less". The door and the limit that they need are sums, and are rounded.
- **A figure's box** takes 82, 81.5 or 31 7/8. It also takes ¼, ½ or ¾, alone or after a whole
  number, with or without a space between. "31½" is then shown as 31.5.

## Changing a supplier

A card's figures, its no-lift tick, what they claim, the date asked and the confirmation belong to
the supplier that they came from. The form always shows what Save will store.

- **Saving with another supplier, or with none,** drops all of those. The title, the place in the
  trip, the nights and your own spots stay.
- **What you enter before that Save** is the new supplier's, whether you enter it before or after
  the name. Picking a unit doesn't make an old number theirs, and figures that you copy from another
  ride count only for that ride's supplier.
- **Cancel, Undo or typing the old name back** restores the old answers. What you entered under
  the new name doesn't go to the old one. But typing the old name back keeps what you entered before
  you changed it, so use Cancel to be rid of that.
- **Names that differ only in capitals** are one supplier, and get one letter. Accents count.
  Naming a supplier on a card that had none keeps its answers.
- **For a mended typo or a new name,** tick "It's the same supplier, renamed". That keeps the
  old answers, apart from those that you've just entered afresh. An earlier confirmation lapses, as
  it does for a change of capitals. The tick holds only for the name that was typed, and never for a
  blank. If you go on to enter an answer under another name, it has to be ticked again.

## Changing a route

A transfer's gate, its curb and your own spots on it describe its route. The ramp's width, its limit
and the no-lift tick describe the vehicle, and stay.

- **The route changes** when a stop on either side comes, goes, becomes another card, or loses its
  answers to a change of supplier. New dates, a new title, a renamed supplier or a stop's first
  supplier leave it as it was. A stop can be another transfer.
- **On a changed route,** its figures are not measured, and the letter asks for them again.
- **They count again** on Undo, or if you put the cards back. That includes replacing a stop's new
  supplier with its old one, whatever happened before the old one was replaced. It doesn't include
  going back by way of a saved blank or the renaming tick.
- **What you enter** is for the route that the card has when you save. One figure for a new route
  replaces all of the old route's, and erasing a spot's figure erases it for both. Picking a unit
  doesn't enter a number.
- **"Copy its figures"** brings the vehicle's answers and the names of your own spots. It's offered
  from a ride that has an answer about its vehicle.

## Correcting a vehicle

A vehicle's answers are the ramp's width, its limit and the no-lift tick. The page can't know which
rides share a vehicle, so it asks.

- **When you change them on a ride that had any,** its form names each other ride from that supplier
  whose three answers are what this one's were. Figures go by size, so 800 mm is the same as 80 cm.
- **A tick, which starts off, gives those rides the new answers too,** in the same step of Undo. That
  includes an answer that you've erased. Nothing else on them changes.
- **Nothing is offered** if you replace or erase the supplier, or the ride names none. If you rename
  them, the form names their rides under either name.
- **Backups** neither give nor take a correction.

## Changing a booking

- **A confirmation lapses** if the card's dates or supplier change. A transfer's also lapses if a stop
  beside it becomes another card, or gets another name or supplier, even by renaming. A room goes by
  its hotel, if it names one, and any other stop by its title. The letter and the tick give both the
  name and the supplier.
- **Changing the plan back restores it,** unless you've recorded that the supplier was asked about
  that card meanwhile, on the letter, the board or the form. Then only Undo or a new yes confirms it.
- **In the form,** entering the date asked counts if the confirmation had lapsed when you opened it,
  or has when you save. Erasing the date doesn't count.
- **Deleting a card that has a yes on record warns you first,** even if the yes has lapsed or been
  withdrawn. The warning names the supplier, and gives the booking as they agreed to it. You're asked
  once, for the card and its backups together.
- **Replacing or erasing its supplier** shows that warning in the form, before Save. Renaming doesn't.
  No letter asks them to cancel, after this or after deleting, so write to them yourself.

## Backups

**Add backup,** on a card in Days, keeps another supplier beside it, or another room or vehicle from
the same one. A backup's title opens its form.

- **It has to name a supplier.** It starts with the card's title and the names of your own spots, and
  no answers. After that they're all its own, and the rules above on suppliers and routes apply.
- **A new spot of your own on the card** goes to each of its backups that lacks it, not measured, in the
  same step of Undo. Removing it from one leaves the others alone. Two spots are the same if they have
  just the same name, and are both widths, steps or limits.
- **Among a card and its backups, two from one supplier need different titles,** by more than capitals.
  Neither's form can be saved otherwise.
- **It shares the card's kind, day, nights and place,** so it moves and is deleted with the card.
- **It's judged against the current chair,** and goes no further than Measured. It never affects a
  day, or another card's route or booking, and "Copy its figures" never copies from it or from its card.
- **Days** shows it under its card, and **Board** only counts it. **Figures** and **Change the chair**
  list it, marked as a backup.
- **Its questions go in its own supplier's letter,** which doesn't say that it's a backup. They ask for
  its missing figures, unless it has a misfit, and never for a booking.
- **A weakest link that's a card's misfit offers a backup** that fits everywhere. Of several, it's the
  one whose tightest fit has most to spare, in proportion, and on a tie the first listed. It never
  offers one that lacks a spot of your own at which the card is a misfit, but its "Use this one" stays.
- **"Use this one" trades its place with the card's,** as one step of Undo. Each keeps its title, spots
  and answers. For the transfers beside it the stop has become another card, even with the same
  supplier, and switching back is putting the cards back.
- **You can switch away from a card that names no supplier.** It becomes a backup with none, which
  keeps its answers, and its form can't be saved until it has one.
- **A backup with a yes on record is still to be canceled,** even if the yes had lapsed or been
  withdrawn. Its one question asks for that, and gives the booking as it was agreed. Days says so, and
  deleting the backup or its card warns you first. A ride's request names the agreed stops, even one
  that's no longer in use. Replacing the supplier drops the request, and the form warns of it before Save.
- **Recording that they were asked ends that,** on the letter or by entering the date in the backup's
  form. Then only Undo brings the yes back. Until then, switching back restores it if its terms stand.

## Limits

- **A new title keeps a card's answers,** since the page can't tell it from a mended typo. The card
  stays confirmed, and the form doesn't warn you. So another room or vehicle from the same supplier
  needs a backup or a new card.
- **A day after a night with no room can be confirmed with no way to get there.** The day before has a
  gap, but no transfer to the next day's first place is demanded until you add the room.
- **A new chair's preview leaves out a new misfit on a card that already has one.**
- **Ticking and then unticking the confirmation erases a lapsed booking,** once you save. Then nothing
  warns you of it, and its supplier is never asked to cancel.
- **A request to cancel can read "Last asked" before you've sent it.** That's the date of the
  supplier's earlier questions.
- **Figures lists a room under its check-in day** alone. So filtered to a later day, it can show only
  fits though the room doesn't fit.
- **An opened file has the same name as the trip that it was saved from,** in Trips and in the question
  before deleting one. It has the chair that it was saved with, so rename one to tell them apart.
- **Two trips can't be open in two tabs.** Going to another trip in one tab takes the other there too,
  and closes its form with whatever was typed.
- **The warning about damaged storage goes at the first save.** The text that couldn't be read stays in
  the browser's storage under the key `trips.unread`, but the page doesn't say so.
- **A close fit can look like a miss,** since its figure and the need are rounded apart. A 4 cm step
  reads "1¾ in" beside a 4 cm tolerance's "1½ in or less". Go by the margin, which is "0 in to spare".
- **"1.000" reads as one,** and not as a thousand.
- **Trips that an earlier version saved open as they were.** They don't record who gave a figure, for
  which route, or whether a supplier was asked after a lapse. So the page takes each card's answers to
  be for the supplier and the plan that it was saved with, and a lapsed yes can still come back.
- **An earlier version drops the backups when it saves,** or can't read the trip at all. So reload any
  tab that still has one open.
- **A backup's letter quotes its title,** which starts as its card's. Change one that names the card's
  supplier.
- **An older trip can have a card and a backup with one supplier and one title.** It opens with both,
  and their letter can't tell them apart until you retitle one.
- **A firm that drives to a stop and is also a backup for it** learns who's in use there, as any driver does.

## Its rules

A card saves only facts. Its stage is worked out from those and the current chair each time, so a
new chair rechecks everything. The rules are in site/src/rules, and the proofs cover calls that return.
Which two spellings are one supplier is left to Stet's `unicode.name_key`. A "yes" is a supplier's
confirmation, and its "terms" are what they agreed to.

Two gaps are shared by several rules, and are only tested:

- **That each view, form, button and letter uses the right rule,** and shows and saves its answer.
- **That a form tells what you entered from what was already there.** That's what keeps Save from
  carrying an old curb over to a new route, or from recording that a supplier was asked when you
  entered no date.

| Rule | Proved | Only tested |
|-|-|-|
| An unknown never fits | A measurement is unknown if the supplier's figure or the traveler's is missing. Every card needs a width, a step, each of the agent's own spots, and a weight limit unless it's marked as having no lift. | The list of spots for each kind of card, and whether each is a door, a step or a load |
| Weight counts both | A limit fits exactly when it's at least the chair plus the traveler. | |
| Doors and steps | A door fits exactly when it takes the chair plus its clearance, and so is wider than the chair. A step fits exactly when it's within the tolerance. | |
| A typed number is kept | A decimal or a fraction that's accepted is kept exactly, and written back exactly. Any number below 100,000 is accepted if it's in digits with up to four after a point, or is ¼, ½ or ¾, alone or after a whole number. A supplier's figure or the traveler's own is exact when it's written in its own unit. | Which commas and other fractions are accepted, and that a figure is written as a decimal |
| Conversion never favors the trip | The units have their exact ratios, and comparisons don't round. A converted figure, a summed need and a margin are rounded against the trip, to the next quarter inch, tenth of a centimeter or whole weight. So a misfit still reads as one. | The units' symbols, and that quarters are written as ¼, ½ and ¾ |
| A confirmed card | It's confirmed exactly when it's in use, every spot fits and the supplier has agreed to its current terms. A move on the board changes no figure, and reaches Confirmed only if all of them fit. | |
| A confirmation lapses | The terms are just the supplier, the first and last dates, and the stops on each side of a transfer, by card, name and supplier. A card is never confirmed on a yes that was given for other terms. The yes counts again if its own come back, unless it was withdrawn. | How the terms are worded |
| A booking that's let go | On a card in use, recording that the supplier was asked withdraws a yes that's found to have lapsed, and leaves any other. A withdrawn yes confirms nothing, whatever the plan becomes. | Finding that it has lapsed, or had when the form opened |
| Figures stay with their route | A transfer's gate, curb and own spots count only between the cards and suppliers that are recorded with them. Stages, verdicts and questions use only the figures that count. A stop counts as having another supplier exactly when saving it drops its answers. Replacing a stop's supplier and putting the old one straight back gives the same route again, whatever came before. A figure that's typed counts on the route that's saved. Copying brings no figure but the ramp's. | That new dates and titles leave a route as it was, and that any other way of putting the cards back restores it |
| A confirmed day | It's confirmed exactly when it has stops, all of them are confirmed, a transfer joins each two places, and it has a room for the night or is the last. Its stops are last night's room, its own cards in their order, and the way back to tonight's room. So a confirmed day has a transfer out of last night's room, between each two places, and after its last outing if a room follows. If last night has no room, it needs no transfer to its first place. | |
| A correction | Rides are named only for changed answers on a ride in use that had some, and whose supplier isn't replaced. Each of that supplier's other rides that had the same three is then named. With the tick, the named rides get the three new answers, and nothing else changes. Without it, nothing does. Only a ride that had the same answers, and has the supplier's old or new name, is ever corrected. | Telling whether a ride had any answers, that figures go by size, that a ride with no supplier is never named, that the tick starts off, and that it's one step of Undo |
| Editing the plan | Apart from a correction, saving, moving or deleting a card leaves the other cards as they were, and in their order. A moved card changes only its day, and lands where it was sent. A new card, or one that's given another day in its form, goes last, or just before the card of that day that it was meant to precede. | That a drag or a gap's button names the right place |
| The weakest link | It's a fit exactly when the day is confirmed. Among the stops and gaps that the day lists, a misfit comes first and then a gap, and it's an unconfirmed date only if every measurement fits. | That a day which isn't confirmed lists all of its stops and gaps, and the ranking among margins |
| Answers stay with their supplier | A replaced or erased supplier's answers are dropped, unless it's marked as renamed, and typing the old name back restores those that weren't changed under it. An answer is on the card as soon as it's entered, and changes no other. What's entered under a new name is kept under any name but the old one. Copied figures count only for their ride's supplier, and picking a unit adds or changes no number. A confirmation that's ticked is in the name that's saved. | That the form tells a typed number from a picked unit, which rides it offers to copy, and that their own spots come too |
| Questions | A card in use asks for each missing figure, and for none that was given and still counts. It asks for another way at each misfit, and for dates exactly when they aren't agreed and nothing is known not to fit. Each card or backup with open questions is in exactly one letter, which is its own supplier's. | The letters' words, and that they give away neither the traveler's name nor their own weight |
| A new chair | The preview counts the days that the trip with that chair has confirmed. It lists just the cards whose standing changes, each as it would then be. So no card starts or stops being a misfit or confirmed without being listed. It also lists each backup whose standing changes. | |
| Backups change no day | Two trips that differ only in their backups have the same days, link for link, and so the same verdicts, gaps, routes and bookings. Saving a backup changes no card and no other backup. | |
| A backup | It has its card's kind, day, nights and route, is judged against the same chair, and is never confirmed. Deleting a card deletes its backups, and no others. | What it starts with, that its form demands a supplier, and that two from one supplier need different titles |
| A card's new spot | Saving a card gives its backups just the own spots that it has gained and they lack, with no figure. Nothing else changes on any backup. | That it's one step of Undo |
| Switching | The backup and its card trade places, and the other backups keep their order. Every title, supplier, spot and answer stays together under its own id, and none is lost or added. Switching straight back gives the very same trip. | That the transfers beside it lose and regain their answers with other changes in between, and that it's one step of Undo |
| The offer of a switch | It's made exactly when the weakest link is a misfit and one of that card's backups fits everywhere, and has each of your own spots that the card fails on. So it fits at those too. It's the first of those whose tightest fit ranks highest. | The ranking among margins |
| A backup's questions | With a yes on record, its one question is to cancel those terms, and nobody else is asked to cancel. Otherwise it asks for each missing figure, or for nothing if it has a misfit. It never asks for dates. | The letters' words, and that they mention no backup and no other supplier for that card |
| A canceled booking | Recording that a backup's supplier was asked removes their yes, on the letter or in the form. A backup with no yes isn't confirmed by being put to use. | |
| A dropped booking | Each yes that deleting a card or backup would lose is in the list to warn of, with its supplier, title and terms. No handler deletes one unless that list was empty or you've agreed in a dialog, which rests on Stet's experimental model of a page. A form has a booking to warn of exactly when the supplier of a card with a yes is replaced or erased. | That the dialog and the form show those bookings, and that the list has no others |
| Deleting a trip | "Delete this trip" deletes only after you've agreed in a dialog. This rests on Stet's experimental model of a page. | That it's the trip which was asked about |

When a saved trip is read, it's checked at run time that its figures are in range, that no two of
its cards or backups share an id, and that each backup has its card.

What the page draws, its forms, dragging, undo, storage, files and old trips are only tested. So is printing,
by reading the text back from Chromium's PDF of each view of a trip with 60 cards and 30 backups. Nothing can check that a
supplier measured correctly.

## Where the brief was silent

- **Dates** means that the supplier has confirmed the booking for the card's dates.
- **A door needs clearance** beyond the chair's width. It starts at 5 cm or 2 in, and can't be zero.
- **A day runs from last night's room to tonight's,** so the way back needs a transfer, as does a short
  roll along the street. An overnight train or flight needs a room card. No transfer is demanded
  before the trip's first place or after its last.
- **"No lift is needed"** is an answer that the agent has to tick. A blank limit is unknown.
- **The weakest link** is a misfit, or else a gap, an unknown, or an unconfirmed date, or else the
  tightest fit. Margins are compared in proportion, so that a door can be ranked against a lift.
- **Letters** give the total weight, and neither the traveler's own weight nor their name. They do
  quote titles, and a driver's names the stops on each side and their suppliers, so keep the name
  out of those.
- **Slopes, turning space and bed heights aren't checked.** A card can have more widths, steps and
  limits of its own.
- **A change in another tab** closes an open form and clears Undo, so that neither can erase it.

## Stet's parts

It uses the look, icons, sortable, data_table, undo, uploads, dialog, toasts, tabs, menus, tooltips,
shortcuts and combobox. None that fitted was left out. The drawings are the page's own SVG.
