// The limit on slits, and what it does to the work.
import ./weaving/seams { SlitLimit, max_slit_limit }
import ./work

var is_marking = false

// The marks also show for a moment after the limit changes, so that its effect is easy to see.
pub live shows_marks = @is_marking or change_limit.running

action change_limit(limit: SlitLimit) {
  restart if running

  work.set_limit(limit)
  await sleep(2s)
}

pub view SlitControl() {
  <div class="slits">
    <label for="limit">"Slit limit"</label>
    <input
      id="limit"
      type="range"
      min="0"
      max={max_slit_limit}
      value={work.limit}
      on.input={change_limit(value)}
    />
    <output for="limit">{work.limit.with_noun("row", "rows")}</output>
    <p class="muted" id="joins">{describe_joins()}</p>
    <label class="mark">
      <input type="checkbox" role="switch" checked={edit @is_marking}/>"Mark"
    </label>
  </div>
}

fn describe_joins() -> Text {
  hooks = work.woven.hooks().size.with_noun("hook", "hooks")
  longest = work.woven.longest_slit()
  if longest == 0 {
    "{hooks}, no slits"
  } else {
    "{hooks}, longest slit {longest.with_noun("row", "rows")}"
  }
}
