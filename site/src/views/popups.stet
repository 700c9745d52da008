// A household's card, the report of a stroke, and a notice. places.stet says where each goes.
import icons { Icon }
import shading { Vec2 }
import widgets/toasts
import ../state/round
import ../town/names
import ../units { unbroken }
import ./places

pub view HouseholdCard() {
  grievance = round.visit else return
  detour = round.game.council.plan.detours[grievance.house]

  <section
    class="household"
    aria-live="polite"
    style.left="{places.card_place.x}px"
    style.top="{places.card_place.y}px"
  >
    <h2>{names.address_of(round.game.town, grievance.house)}</h2>
    <button class="ghost icon small" aria-label="Leave this house" on.click={round.call_on(none)}>
      <Icon name={icons.x}/>
    </button>
    <p>"“{unbroken(grievance.complaint())}”"</p>
    <p class="muted">{unbroken("An average errand is {detour.with_commas()} m longer.")}</p>
    <p class="ways">
      <span class="now">"The way now"</span><span class="before">"The old way"</span>
    </p>
    <button
      class="take-side small"
      data-tip="Make the old way there one-way"
      data-tip-keys="W"
      aria-disabled={round.is_stroking}
      on.click={round.take_side()}
    >
      "Take their side"
    </button>
  </section>
}

// The report isn't a toast, since it changes as the stroke does and lets it through. Its status is
// always there, so that a screen reader hears its first words too.
pub view StrokeReport() {
  <div role="status" aria-label="Your stroke">
    if round.report is some(report) {
      corner = places.report_place else Vec2.zero()
      <section class="report" style.left="{corner.x}px" style.top="{corner.y}px">
        if report is not :held(_, _) {
          <button
            class="ghost icon small"
            aria-label="Close the report"
            on.click={round.close_report()}
          >
            <Icon name={icons.x}/>
          </button>
        }

        for i, sentence in report.sentences(round.game.town, round.visit?.house) key i {
          <p>{unbroken(sentence)}</p>
        }
      </section>
    }
  </div>
}

pub view Notice() {
  <toasts.ToastList style.translate="{places.notice_shift.x}px {places.notice_shift.y}px"/>
}
