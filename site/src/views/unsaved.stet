// The sign that stays for as long as a reload would lose something.
import icons { Icon }
import ../keeping

pub view UnsavedSign() {
  if keeping.is_unsaved {
    <p class="unsaved" role="alert">
      <Icon name={icons.triangle_alert}/>
      <span>
        if keeping.life is some(life) {
          <b>"{life.name} isn't saved, "</b>
          "so leaving would lose her latest years. "
        } else {
          <b>"Your goodbye isn't saved. "</b>
        }
        "Storage may be full or blocked."
      </span>
    </p>
  }
}
