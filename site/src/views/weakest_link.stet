// The panel beside each day, which shows what's most likely to go wrong.
import icons { Icon }
import ../rules/part { Finding, Part }
import ../rules/weakest { Risk, backup_to_offer }
import ../store
import ./backups { UseButton }
import ./drawings { FindingDrawing }
import ./part_card { CardLink }
import ./wording { figure_text, full_title, headline, need_text, tone }

pub view WeakestLink(risk: Risk, day: Int) {
  <div class="weakest {tone(risk.severity())}">
    <p class="eyebrow">"Weakest link"</p>
    <h3>{headline(risk, store.system)}</h3>
    match risk {
      :measurement(part, finding) => <Measurement part={part} finding={finding}/>
      :no_transfer(from, to) if from.shares_a_night_with(to) => <Reason icon={icons.bed_double}>
        "Shorten or delete either {from.title} or {to.title}."
      </Reason>
      :no_transfer(from, to) => <Reason icon={icons.unlink}>
        "Nothing takes the traveler from {from.title} to {to.title}. "
        "Even a short roll along the street has curbs to measure."
      </Reason>
      :no_room => <Reason icon={icons.moon}>
        "The trip goes on tomorrow, and no room covers tonight."
      </Reason>
      :not_agreed(part) => <Reason icon={icons.calendar_clock}>
        <CardLink part={part}/>
        " has every measurement that it needs. Now its supplier has to say yes."
      </Reason>
    }
    <BackupOffer risk={risk} day={day}/>
  </div>
}

view BackupOffer(risk: Risk, day: Int) {
  part = backup_to_offer(store.trip, risk) else return

  <p class="switch-offer tone-good">
    <span><strong>{full_title(part)}</strong>" fits everywhere."</span>
    <UseButton part={part} day={day} class="small"/>
  </p>
}

view Measurement(part: Part, finding: Finding) {
  <p class="weakest-card">
    <CardLink part={part}/>
    if not part.card.claimed.is_empty() { " · " <q>{part.card.claimed}</q> }
  </p>
  <FindingDrawing finding={finding} traveler={part.traveler}/>
  <dl class="comparison">
    <div><dt>"Measured"</dt><dd>{figure_text(finding, store.system)}</dd></div>
    <div>
      <dt>"Needed"</dt><dd>{need_text(part.traveler, finding.spot.gauge(), store.system)}</dd>
    </div>
  </dl>
}

view Reason(icon: icons.Drawing, children: view()) {
  <p class="reason"><Icon name={icon}/><span>children()</span></p>
}
