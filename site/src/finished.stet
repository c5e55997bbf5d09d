// What's shown beside a tapestry that has been cut down.
import icons { Icon }
import ./cutting

pub view Finished() {
  <div class="actions">
    <button autofocus on.click={cutting.turn_over()}>
      <Icon name={icons.refresh_cw}/>"Turn it over"
    </button>
  </div>
  <button
    class="primary main-step"
    on.click={
      cutting.return_to_loom()
      Window.focus("cut")
    }
  >
    "Back to the loom"
  </button>
}
