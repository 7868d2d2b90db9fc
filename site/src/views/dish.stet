import ../state/workshop

pub view SoapDish() {
  live remaining = workshop.fleet.dabs_remaining

  <section class="soap-dish" aria-label="Soap dish">
    <h3 class="caption">"Soap: {@remaining} left, {workshop.fleet.dabs_placed()} placed"</h3>
    <div class="dish" class.heaped={workshop.fleet.venue.allowance() > 10}>
      for i in 0..workshop.fleet.venue.allowance() {
        <span class="dab" class.taken={i >= @remaining}></span>
      }
    </div>
  </section>
}
