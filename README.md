# Clearway

A trip board for a travel agent whose client uses a wheelchair. It takes each transfer, room and
outing from suggested to confirmed by comparing real measurements with that one chair. It runs in
the browser, with no server, and keeps its trips there. It's written in Stet, whose pages are
experimental, and has only been tried in Chromium.

    stet run --watch    # serves it, with Node 22.15 or later
    stet prove          # proves the claims
    stet test           # runs the tests, some of which need Chromium

## Using it

It opens on a made-up trip. Start your own from **Trips**, which also saves and opens files.

1. Record the chair's width, its step tolerance, and the weights of the chair and the traveler.
2. In **Days**, add a card for each part of the trip, and drag them into order. Each day shows its
   weakest link, and any missing transfer or room.
3. **Questions** has a letter for each supplier who owes an answer. Send it, and mark it as asked.
4. Open a card to type in the answers, in the supplier's own units, and tick that they've confirmed.
5. **Board** shows the cards by stage, and **Figures** lists every measurement.

**Change the chair** shows which cards a new chair would change, before you save it.

## Changing a supplier

A card's figures, its no-lift tick, what they claim, the date asked and the confirmation belong to
the supplier that they came from. The form always shows what Save will store.

- **Saving with another supplier, or with none,** drops all of those. The title, the place in the
  trip, the nights and your own spots stay.
- **What you enter before that Save** is the new supplier's, whether you enter it before or after
  the name. Picking a unit doesn't make an old number theirs, and figures that you copy from another
  ride count only for that ride's supplier.
- **Cancel, Undo or typing the old name back** restores the old answers. What you entered for the
  new supplier doesn't go to the old one.
- **Names that share a letter,** such as those that differ only in capitals, are one supplier.
  Naming a supplier on a card that had none keeps its answers.
- **For a mended typo or a new name,** tick "It's the same supplier, renamed". That keeps the
  answers, though the confirmation lapses, as it does for a change of capitals. The tick holds only
  for the name that was typed, and never for a blank.
- **Changing only a title keeps the answers.** So another room or vehicle from the same supplier
  needs a new card.
- **Saved trips open as they are.** They don't record who gave a figure, so the page takes each
  card's answers to be those of the supplier that it names.

## Its rules

A card saves only facts. Its stage is worked out from those and the current chair each time, so a
new chair rechecks everything. The rules are in site/src/rules, and the proofs cover calls that return.

| Rule | Proved | Only tested |
|-|-|-|
| An unknown never fits | A measurement is unknown if the supplier's figure or the traveler's is missing. Every card needs a width and a step, and a weight limit unless it's marked as having no lift. | The list of spots for each kind of card |
| Weight counts both | A limit fits exactly when it's at least the chair plus the traveler. | |
| Doors and steps | A door fits exactly when it takes the chair plus its clearance, and so is wider than the chair. A step fits exactly when it's within the tolerance. | |
| Conversion never favors the trip | The units have their exact ratios, and comparisons don't round. A misfit still looks like one when its figure and the need are both rounded. | Reading typed numbers, writing the rounded ones, and which way a margin is rounded |
| A confirmed card | It's confirmed exactly when every spot fits and the supplier has agreed to its current terms. A move on the board changes no figure, and reaches Confirmed only if all of them fit. | Working out the terms, which are the supplier, the dates and a transfer's two ends |
| A confirmed day | It's confirmed exactly when it has stops, all of them are confirmed, a transfer joins each two places, and it has a room for the night or is the last. Its stops include every card that touches it. | The order of the stops |
| The weakest link | It's a misfit whenever the day has one, and it's a fit only if the day is confirmed. | The ranking between those, and among margins |
| Answers stay with their supplier | When a supplier is replaced or erased, and not marked as renamed, each answer on the card was entered in that form or copied from the new supplier, and any confirmation is in the new name. An answer is on the card as soon as it's entered. Calling a swap off restores the old answers, if all that was entered was for the new supplier. | Noting whom each typed or copied answer is for, keeping it through later edits, and that the form shows and saves that card |
| Questions | A card asks for each missing figure, and for none that was given. It asks for dates exactly when they aren't agreed and nothing is known not to fit. | Grouping by supplier, and the letters |

What the page draws, its forms, dragging, undo, storage and files are only tested. Printing isn't
tested. Nothing can check that a supplier measured correctly.

## Where the brief was silent

- **Dates** means that the supplier has confirmed the booking for the card's dates. That lapses if
  the dates or the supplier change. A transfer's also lapses if a stop beside it is replaced or renamed.
- **A door needs clearance** beyond the chair's width. It starts at 5 cm or 2 in, and can't be zero.
- **A day runs from last night's room to tonight's,** so the way back needs a transfer, as does a short
  roll along the street. An overnight train or flight needs a room card. No transfer is demanded
  before the trip's first place or after its last.
- **"No lift is needed"** is an answer that the agent has to tick. A blank limit is unknown.
- **The weakest link** is a misfit, or else a gap, an unknown, or an unconfirmed date, or else the
  tightest fit. Margins are compared in proportion, so that a door can be ranked against a lift.
- **Letters** give the total weight, and neither the traveler's own weight nor their name.
- **Slopes, turning space and bed heights aren't checked.** A card can have more widths, steps and
  limits of its own.
- **A change in another tab** closes an open form and clears Undo, so that neither can erase it.

## Stet's parts

It uses the look, icons, sortable, data_table, undo, uploads, dialog, toasts, tabs, menus, tooltips,
shortcuts and combobox. None that fitted was left out. The drawings are the page's own SVG.
