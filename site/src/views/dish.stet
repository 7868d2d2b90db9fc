import ../state/planning
import ../state/venues

pub view SoapDish() {
  live remaining = planning.plan.dabs_remaining

  <section class="soap-dish" aria-label="Soap dish">
    <h3 class="caption">"Soap: {@remaining} left, {planning.plan.dabs_placed()} placed"</h3>
    <div class="dish" class.heaped={venues.current.allowance() > 10}>
      for i in 0..venues.current.allowance() {
        <span class="dab" class.taken={i >= @remaining}></span>
      }
    </div>
  </section>
}
