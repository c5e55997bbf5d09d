// Keeps the painting and the slit limit in the browser, where every tab shares them.
import json
import storage
import ./weaving/cartoon { Cartoon }
import ./weaving/letters
import ./weaving/patterns { Pattern }
import ./weaving/seams { SlitLimit }

const usual_limit: SlitLimit = 4

// `on.outside_change` is called when another tab has saved a painting.
pub helper saved_work(on.outside_change) {
  // Only this area outlasts a browser that's killed.
  live saved_painting = storage.slot<Text>(
    "painting",
    "",
    from_text: readable_letters,
    area: :unsent,
    on.outside_change: on.outside_change(),
  )

  live saved_limit = storage.slot<SlitLimit>("slit_limit", usual_limit, area: :unsent)

  // Earlier versions of the page saved here. Each stands in until the one above has a value.
  live earlier_painting = storage.slot<Text>("painting", "", from_text: readable_letters)
  live earlier_limit = storage.slot<SlitLimit>("slit_limit", usual_limit)

  pub live limit = @saved_limit.found else @earlier_limit.value

  pub live is_unreadable = @saved_painting.found is none
    and (@saved_painting.is_unreadable or @earlier_painting.is_unreadable)

  pub fn painting() -> Cartoon {
    text = @saved_painting.found else @earlier_painting.value
    letters.read(text) else Pattern.lighthouse.painted()
  }

  // A painting that can't be read keeps its place, and so its message, until there's a real change.
  // This returns false if it turned the edit down for that reason.
  pub fn record_edit(before: Cartoon, after: Cartoon) -> Bool {
    if @is_unreadable and after == before { return false }
    @saved_painting.set(letters.write(after))
    true
  }

  pub fn set_limit(rows: SlitLimit) { @saved_limit.set(rows) }

  pub fn read_again() {
    @saved_painting.read_again()
    @saved_limit.read_again()
  }
}

// The slot sets aside what this refuses, as "painting.unread", before it saves over it.
fn readable_letters(saved: Str) -> Text? {
  text = try json.try_decode<Text>(saved)
  if letters.read(text) is none { none } else { text }
}
