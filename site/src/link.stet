// Links that carry a lesson to the students' own devices. It's all in the address's fragment, which
// a browser never sends to a server.
import browser { window }
import codec
import json { Json }
import router
import widgets/toasts
import ./rehearsal { Pitch }
import ./series { Series }
import ./show

data Lesson { series: Series, pitch: Pitch? }
Lesson is Json

live lesson = Lesson { series: show.current.series, pitch: show.current.rehearsal?.pitch }

fn decode(fragment: Str) -> Lesson? {
  bytes = try codec.from_base64(fragment)
  json.try_decode<Lesson>(try bytes.utf8())
}

task follow_link {
  restart on router.fragment()

  if router.fragment() == "" { return }
  linked = decode(router.fragment()) else {
    toasts.show("That link is damaged. Ask for it again.", kind: :error, duration: 0s)
    return
  }

  show.open(linked.series)
  if linked.pitch is some(pitch) { show.sell(pitch) }
}

// Once other figures are on the stage, a reload shouldn't bring the link's back.
task leave_link {
  restart on show.current.series

  if decode(router.fragment()) is some(linked) and linked.series != show.current.series {
    router.replace("#")
  }
}

pub action copy_link() {
  skip if running

  (address, _) = window.location.href.cut('#')
  if await Clipboard.write("{address}#{codec.base64_url(json.encode(@lesson))}") {
    toasts.show("Link copied. Your class can open it on their own devices.", kind: :success)
  } else {
    toasts.show("This browser wouldn’t copy the link.", kind: :error)
  }
}
