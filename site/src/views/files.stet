// The browser keeps only a few balls, so others are saved as files. So is one that it can't read.
import browser
import icons { Icon }
import json
import uploads
import widgets/toasts

import ../rules/design { Design }
import ../state/unreadable { Scrap, Source }
import ../state/work

pub view FileButtons() {
  <uploads.FileButton
    class="ghost"
    aria-label="Open"
    accept=".json"
    multiple={false}
    on.files={for file in value { open(file) }}
  >
    <Icon name={icons.folder_open}/>
    <span class="wide-only">"Open"</span>
  </uploads.FileButton>
  <button
    class="ghost"
    aria-label="Save"
    on.click={Files.download(File([json.encode(work.design)], "ornament.json"))}
  >
    <Icon name={icons.download}/>
    <span class="wide-only">"Save"</span>
  </button>
}

action open(file: File) {
  restart if running

  text = await Files.read_text(file)
  if text is some(written) and json.try_decode<Design>(written) is some(opened) {
    if await work.replace(opened) { toasts.show("Opened {Files.name(file)}.") }
  } else {
    toasts.show("{Files.name(file)} isn’t a ball that this page saved.", kind: :error)
  }
}

pub view UnreadableNotices() {
  for scrap in unreadable.scraps { <Notice scrap={scrap}/> }
}

table apology(source: Source) -> Str {
  :current => "The ball that this browser kept couldn’t be read."
  :earlier => "One of your earlier balls couldn’t be read."
}

view Notice(scrap: Scrap) {
  // A toast goes when its button is pressed, but this one has to stay until it's dismissed.
  task offer {
    message = apology(scrap.source)
    while await toasts.show_with_button(message, "Save its text", kind: :error, duration: 0s) {
      Files.download(File([scrap.text], "unreadable-ball.txt"))
    }

    unreadable.dismiss(scrap.text)
  }
}
