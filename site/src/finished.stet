// What's shown beside a tapestry that has been cut down.
import browser
import icons { Icon }
import widgets/toasts
import ./weaving/bobbins { row_height, warp_spacing }
import ./weaving/cartoon { row_count, warp_count }
import ./cutting
import ./drawing/scene
import ./weaving/tally
import ./work
import ./yarn_list { YarnList }

fn in_centimeters(millimeters: Int) -> Text { (F64(millimeters) / 10.0).to_fixed(0) }

fn save_picture() {
  picture = await scene.portrait(work.woven).convert_to_blob(type: "image/png") catch _ {
    toasts.show("This browser couldn't make the picture.", kind: :error)
    return
  }

  Files.download(File([picture], "tapestry.png", type: "image/png"))
}

pub view Finished() {
  live size =
    "{in_centimeters(warp_count * warp_spacing)} × {in_centimeters(row_count * row_height)} cm"

  <p class="muted">
    "Your tapestry would measure {@size}. Pick a yarn from the list to see where it went."
  </p>
  <div class="actions">
    <button autofocus on.click={cutting.turn_over()}>
      <Icon name={icons.refresh_cw}/>"Turn it over"
    </button>
    <button on.click={await save_picture()}><Icon name={icons.download}/>"Save a picture"</button>
  </div>
  <dl class="totals">
    <div><dt>"Yarn"</dt><dd>{tally.in_meters(tally.total(work.woven))}</dd></div>
    <div><dt>"Bobbins"</dt><dd>{work.woven.bobbins.size.with_commas()}</dd></div>
    <div><dt>"Hooks"</dt><dd>{work.woven.hooks().size.with_commas()}</dd></div>
  </dl>
  <YarnList/>
}
