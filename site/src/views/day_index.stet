// The whole trip at a glance, with a way to jump to each day.
import ../rules/weakest { weakest_in_day }
import ../store
import ./wording { day_status, short_date, tone }
import ./workspace { show_day }

pub view DayIndex() {
  <nav class="day-index" aria-label="Jump to a day">
    <h2>"{store.confirmed_days} of {store.days.size.with_noun("day", "days")} confirmed"</h2>
    for day in store.days {
      severity = weakest_in_day(day)?.severity()
      <button class="plain {tone(severity)}" on.click={show_day(day.index)}>
        <strong>"{day.index + 1}"</strong>
        <span class="muted">{short_date(day.date)}</span>
        <span class="verdict">{day_status(severity)}</span>
      </button>
    }
  </nav>
}
