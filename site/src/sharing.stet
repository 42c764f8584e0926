// Passes a trick to someone else in a link. It's in the fragment, which no server sees.
import browser
import codec
import json
import router
import widgets/dialog
import widgets/toasts
import ./library
import ./rules/trick { Trick }

const prefix = "trick="

fn encode(trick: Trick) -> Text { prefix + codec.base64_url(json.encode(trick)) }

fn decode(fragment: Str) -> Trick? {
  bytes = try codec.from_base64(try fragment.strip_prefix(prefix))
  json.try_decode<Trick>(try bytes.utf8())
}

pub action copy_link() {
  skip if running

  (address, _) = window.location.href.cut('#')
  if await Clipboard.write("{address}#{encode(library.trick)}") {
    toasts.show("The link is copied. It has the trick, but none of your attempts.", kind: :success)
  } else {
    toasts.show("This browser wouldn't copy the link.", kind: :error)
  }
}

task open_link {
  restart on router.fragment()

  if not router.fragment().starts_with(prefix) { return }
  if decode(router.fragment()) is some(trick) {
    await offer(trick)
  } else {
    toasts.show("That link's trick can't be read. It may have been cut short.", kind: :error)
  }

  router.replace("/")
}

fn offer(trick: Trick) {
  if library.entries.first_where(entry => entry.trick == trick) is some(known) {
    return library.open(known.id)
  }

  if await dialog.confirm("Add “{trick.name}” to your tricks?", accept: "Add it") {
    library.add(trick)
  }
}
