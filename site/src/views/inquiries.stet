// A message for each supplier who still owes an answer.
import icons { Icon }
import locale
import widgets/toasts
import ../rules/questions { Inquiry }
import ../store
import ./letter { subject, write_letter }
import ./part_card { CardLink }

pub view Inquiries() {
  <div class="inquiries">
    if store.inquiries.is_empty() { <p class="empty">"There's nothing to ask any supplier."</p> }
    for inquiry in store.inquiries { <Letter inquiry={inquiry}/> }
  </div>
}

view Letter(inquiry: Inquiry) {
  live text = write_letter(store.trip, inquiry)
  live name: Text = if inquiry.supplier.is_empty() { "No supplier named" } else { inquiry.supplier }

  // This is none if any of the cards hasn't been asked about.
  live asked_on = if inquiry.parts.all(part => part.card.asked_on is not none) {
    inquiry.parts.filter_map(part => part.card.asked_on).max()
  } else {
    none
  }

  <article class="inquiry">
    <header>
      <h2>{@name}</h2>
      <span class="muted">{inquiry.question_count().with_noun("question", "questions")}</span>
      if @asked_on is some(date) {
        <span class="verdict tone-near">"Last asked {locale.date(date, :month_and_day)}"</span>
      } else {
        <span class="verdict tone-open">"Not asked yet"</span>
      }
    </header>
    <p class="letter">{@text}</p>
    <footer>
      <button on.click={copy_letter(@text)}><Icon name={icons.clipboard}/>"Copy"</button>
      <a
        class="button"
        href="mailto:?subject={subject(inquiry)}&body={@text.replace("\n", "\r\n")}"
      >
        <Icon name={icons.mail}/>"Email"
      </a>
      <button
        class="primary"
        on.click={store.mark_as_asked(inquiry.parts.map(part => part.card.id))}
      >
        "Mark as asked today"
      </button>
    </footer>
    <p class="answers">
      <span class="muted">"Record their answer in"</span>
      for part in inquiry.parts key part.card.id { <CardLink part={part}/> }
    </p>
  </article>
}

action copy_letter(text: Text) {
  restart if running

  if await Clipboard.write(text) {
    toasts.show("Copied. Mark it as asked once you've sent it.")
  } else {
    toasts.show("This browser wouldn't copy it, so select the text instead.", kind: :error)
  }
}
