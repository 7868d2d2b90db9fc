import icons { Icon }
import ../state/workshop

// News that has nothing on the page to stand beside.
pub view Notice() {
  <div role="alert">
    if workshop.notice is some(news) {
      <p class="notice">
        <span>{news}</span>
        <button class="ghost icon" aria-label="Dismiss" on.click={workshop.set_notice(none)}>
          <Icon name={icons.x}/>
        </button>
      </p>
    }
  </div>
}
