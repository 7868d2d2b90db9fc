import icons { Icon }
import ../state/notice

pub view Notice() {
  <div role="alert">
    if notice.news is some(news) {
      <p class="notice">
        <span>{news}</span>
        <button class="ghost icon" aria-label="Dismiss" on.click={notice.dismiss()}>
          <Icon name={icons.x}/>
        </button>
      </p>
    }
  </div>
}
