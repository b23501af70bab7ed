// The texts of kept balls that couldn't be read. Each is held until its notice is dismissed, even
// if another ball has taken its place, or the page has been reloaded.
import json { Json }
import storage

pub type Source = current | earlier
pub data Scrap { source: Source, key text: Text }

Scrap is Json

live held = storage.slot("unreadable", List<Scrap>(), shows_notice: false)

// A text that's been dismissed isn't brought up again in this visit.
var seen = Set<Text>()

pub live scraps = @held.value

pub fn report(source: Source, text: Str) {
  if @seen.has(text) { return }
  @seen.add(text)
  @held.change(it => if it.all(scrap => scrap.text != text) { it.push(Scrap { source, text }) })
}

pub fn dismiss(text: Str) { @held.change(it => it.retain(scrap => scrap.text != text)) }
