// A card, as the days and the board both show it.
import icons { Icon }
import ../editor
import ../rules/part { Part, Stage }
import ../rules/weakest { Risk, weakest_in_part }
import ../store
import ./wording { full_title, headline, kind_icon, tone }

pub view PartCard(part: Part, children: view()) {
  live risk = weakest_in_part(part)

  <article class="part {tone(@risk.severity())}">
    <span class="node" role="img" aria-label={part.card.kind.label}>
      <Icon name={kind_icon(part.card.kind)}/>
    </span>
    <div class="part-name">
      <h3>
        <button class="plain open-card" on.click={editor.edit_card(part)}>{part.card.title}</button>
      </h3>
      <small class="muted">{part.card.supplier}</small>
    </div>
    <span class="stage">
      {part.stage().label}
      <span class="stage-track" aria-hidden="true">
        for stage in Stage.all { <i class.reached={Int(stage) <= Int(part.stage())}></i> }
      </span>
    </span>
    <p class="part-findings">
      <span class="pips" aria-hidden="true">
        for finding in part.findings() {
          measurement = Risk.measurement(part, finding)
          <i
            class={tone(measurement.severity())}
            data-tip={headline(measurement, store.system)}
          ></i>
        }
      </span>
      <span class="part-risk">{headline(@risk, store.system)}</span>
      children()
    </p>
  </article>
}

pub view CardLink(part: Part) {
  <button class="link" aria-label="Open {full_title(part)}" on.click={editor.edit_card(part)}>
    {part.card.title}
  </button>
}
