pub view Stars(count: Int) {
  <span class="stars" role="img" aria-label="{count} of 3 stars">
    for i in 0..3 { <span class.earned={i < count}>"★"</span> }
  </span>
}
