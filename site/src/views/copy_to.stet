// Makes another boat the twin of the one on the mat.
import icons { Icon }
import widgets/menus
import ../rules/crew { Crew }
import ../rules/plan { Plan }
import ../state/planning
import ../state/workshop
import ../words

// A report is about the fleet as it was just after the copy, and goes for good when that changes.
data Report { about: Plan, text: Text, is_refusal: Bool }

pub view CopyTo() {
  var report: Report? = none

  fn copy_to(twin: Crew) {
    outcome = workshop.copy_to(twin)
    @report = Report {
      about: planning.plan,
      text: words.copying(outcome, workshop.selected, twin),
      is_refusal: outcome is :short(_),
    }
  }

  task forget {
    restart on planning.plan

    if @report?.about != planning.plan { @report = none }
  }

  <div class="copy-to">
    <menus.Menu popup_label="Copy {workshop.selected.title} to">
      view label() { <Icon name={icons.copy_plus}/>"Copy to" }
      for twin in Crew.all.filter(it => it != workshop.selected) {
        <menus.MenuItem on.click={copy_to(twin)}>
          <span class="twin boat-{twin.name}"><span class="pennant"></span>{twin.title}</span>
        </menus.MenuItem>
      }
    </menus.Menu>
    <p class.refusal={@report?.is_refusal else false} role="status">{@report?.text else ""}</p>
  </div>
}
