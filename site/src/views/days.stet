// The trip day by day, each as a route from one bed to the next.
import icons { Icon }
import locale
import extra/sortable
import ../editor
import ../rules/card { CardId, DayIndex }
import ../rules/day { Day, Link }
import ../rules/part { Part }
import ../rules/spots { Kind }
import ../rules/trip { Visit }
import ../rules/weakest { weakest_in_day, weakest_in_part }
import ../store
import ./backups { Backups }
import ./part_card { PartCard }
import ./weakest_link { WeakestLink }
import ./wording { day_status, tone }

pub view Days() {
  live lists = store.days.map(day => day.links.filter(link => link.visit == :planned))
  live board = sortable.board(
    @lists,
    link => link.part.card.id,
    link => link.part.card.title,
    on.move: move_card(value),
  )

  <div class="days">
    for day in store.days { <DaySection day={day} board={@board}/> }
  </div>
}

fn move_card(move: sortable.Move<CardId>) {
  day = DayIndex.of(move.to.list) else return
  store.move_card(move.id, day, move.before)
}

view DaySection(day: Day, board: sortable.board<Link, CardId>) {
  live weakest = weakest_in_day(day)
  live severity = @weakest?.severity()

  <section class="day" tabindex="-1" id="day-{day.index + 1}" aria-label="Day {day.index + 1}">
    <header>
      <h2>"Day {day.index + 1}"</h2>
      <span class="muted">{locale.date(day.date, :full)}</span>
      <span class="verdict {tone(@severity)}">{day_status(@severity)}</span>
    </header>
    <div class="route">
      <Beds day={day} visit={:morning}/>
      <sortable.Column board={board} index={day.index} label="Day {day.index + 1}" class="planned">
        view row(link) { <RouteLink link={link} day={day.index}/> }
      </sortable.Column>
      <Beds day={day} visit={:evening}/>
      if day.links.is_empty() {
        <p class="nothing-planned muted">"Nothing is planned yet. Add a card, or drag one here."</p>
      }
      if day.lacks_room {
        <Gap kind={:room} day={day.index}>"No room for the night"</Gap>
      }
    </div>
    if @weakest is some(risk) { <WeakestLink risk={risk} day={day.index}/> }
    <footer>
      for kind in Kind.all {
        <AddButton
          kind={kind}
          day={day.index}
          class="ghost small"
          aria-label="Add {kind.name} to day {day.index + 1}"
        >
          <Icon name={icons.plus}/>{kind.label}
        </AddButton>
      }
    </footer>
  </section>
}

view Beds(day: Day, visit: Visit) {
  for link in day.links.filter(it => it.visit == visit) key link.part.card.id {
    <RouteLink link={link} day={day.index}/>
  }
}

view RouteLink(link: Link, day: Int) {
  if link.stranded_at is some(from) and from.shares_a_night_with(link.part.card) {
    // No transfer would mend this, so there's no button to add one.
    <p class="gap tone-open">
      <span class="node"><Icon name={icons.bed_double}/></span>
      <span class="gap-words">"{from.title} and {link.part.card.title} overlap"</span>
    </p>
  } else if link.stranded_at is some(from) {
    before = if link.visit == :planned { some(link.part.card.id) } else { none }
    <Gap kind={:transfer} day={day} before={before}>
      "No transfer from {from.title} to {link.part.card.title}"
    </Gap>
  }
  match link.visit {
    :planned => <Planned part={link.part}/>
    :morning => <Bed link={link} icon={icons.sunrise} words="Wake up in"/>
    :evening => <Bed link={link} icon={icons.moon} words="Back to"/>
  }
}

view Planned(part: Part) {
  <PartCard part={part}>
    <button
      class="link add-backup"
      aria-label="Add backup for {part.card.title}"
      on.click={editor.add_backup(part)}
    >
      "Add backup"
    </button>
  </PartCard>
  <Backups in_use={part}/>
}

// A room that has its full card at check-in, and is only passed through here.
view Bed(link: Link, icon: icons.Drawing, words: Str) {
  <p class="bed {tone(weakest_in_part(link.part).severity())}">
    <span class="node"><Icon name={icon}/></span>
    <span>
      "{words} {link.part.card.title}"
      if link.part.stage() != :confirmed { <em>", which isn't confirmed"</em> }
    </span>
  </p>
}

view Gap(kind: Kind, day: Int, before: CardId? = none, children: view()) {
  <p class="gap tone-open">
    <span class="node"><Icon name={icons.unlink}/></span>
    <span class="gap-words">children()</span>
    <AddButton kind={kind} day={day} before={before} class="small">"Add the {kind.name}"</AddButton>
  </p>
}

view AddButton(kind: Kind, day: Int, before: CardId? = none, children: view(), ...button) {
  // A long stay can run on past the last day that a card may begin on.
  index = DayIndex.of(day) else return

  <button on.click={editor.add_card(kind, index, before: before)} ...>children()</button>
}
