// Try every order. The races are run in a worker, and each is listed as it ends.
import worker
import ../rules/design { Design }
import ../rules/layout { Layout }
import ../rules/orders { Outcome, every_order }
import ./drafting
import ./planning
import ./venues

// The launch order and the allowance make no difference to the list.
data Question { tray_id: Int?, pieces: Layout, designs: List<Design> }

live present = Question {
  tray_id: venues.tray_id,
  pieces: drafting.settled,
  designs: planning.plan.designs,
}

var asked: Question? = none
var answers = List<Outcome>()

live is_asked = @asked == @present
pub live outcomes: List<Outcome> = if @is_asked { @answers } else { [] }
pub live is_racing = @is_asked and @answers.size < every_order.size

pub fn ask() {
  drafting.finish_typing()
  if @is_asked { return }
  @asked = @present
  @answers.clear()
}

task answer {
  restart on @asked, @present

  // A list that has gone doesn't come back with Undo.
  if not @is_asked {
    @asked = none
    return
  }

  plan = copy planning.plan
  for order in every_order[@answers.size..] {
    outcome = await worker.run(() => Outcome.of(copy plan, order)) else {
      // With no worker, the page at least gets a frame between the races.
      _ = await Window.next_frame()
      @answers.push(Outcome.of(copy plan, order))
      continue
    }

    @answers.push(outcome)
  }
}
