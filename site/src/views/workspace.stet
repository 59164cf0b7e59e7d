// The open trip, and the tabs that show it in different ways.
import icons { Icon }
import locale
import widgets/tabs
import ../editor
import ../store
import ./board { Board }
import ./days { Days }
import ./figures { Figures }
import ./inquiries { Inquiries }

table Section | label: Str  | icon: icons.Drawing {
  days        | "Days"      | icons.route
  board       | "Board"     | icons.square_kanban
  questions   | "Questions" | icons.mail
  figures     | "Figures"   | icons.ruler
}

var section = Section.days

live question_count = store.inquiries.sum(inquiry => inquiry.question_count())

pub fn show_day(index: Int) {
  @section = :days
  Window.focus("day-{index + 1}")
}

pub view Workspace() {
  <main class="workspace">
    if store.is_unreadable {
      <p class="alert danger" role="alert">
        "The trips in this browser couldn't be read, so this is the sample."
      </p>
    } else if store.is_first_visit {
      <Welcome/>
    }
    <TripHeading/>
    <tabs.Tabs
      id="sections"
      aria-label="Views of the trip"
      items={Section.all}
      selected={@section}
      on.select={@section = value}
    >
      view label(item) {
        <Icon name={item.icon}/>
        {item.label}
        if item == :questions and @question_count > 0 {
          <span class="count tone-open">"{@question_count}"</span>
        }
      }
    </tabs.Tabs>
    <tabs.Panel id="sections">
      match @section {
        :days => <Days/>
        :board => <Board/>
        :questions => <Inquiries/>
        :figures => <Figures/>
      }
    </tabs.Panel>
  </main>
}

view Welcome() {
  <p class="notice welcome tone-near">
    <span>
      <strong>"“Accessible” isn't a measurement. "</strong>
      "In this sample, open a card or change the chair."
    </span>
    <button class="primary small" on.click={editor.open(:new_trip)}>"Start your own trip"</button>
  </p>
}

view TripHeading() {
  live last_date = store.trip.date_of(store.days.size - 1)

  <header class="trip-heading">
    <h1>{store.trip.details.title}</h1>
    <p class="muted">"{locale.date(store.trip.details.start)} to {locale.date(@last_date)}"</p>
    <button class="link" on.click={editor.open(:trip)}>"Edit trip"</button>
  </header>
}
