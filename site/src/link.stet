// Links that carry a lesson to the students' own devices. It's all in the address's fragment, which
// a browser never sends to a server.
import browser { window }
import codec
import json { Json }
import router
import widgets/toasts
import ./lie { Lie }
import ./rehearsal { Pitch }
import ./series { Series }
import ./show

// There's a lie if the link was copied while students were building, even with no trick on.
data Lesson { series: Series, pitch: Pitch?, lie: Lie? = none }
Lesson is Json

live lesson = Lesson {
  series: show.current.series,
  pitch: show.current.rehearsal?.pitch,
  lie: if show.current.is_building { show.current.lie_on_show() } else { none },
}

fn decode(fragment: Str) -> Lesson? {
  bytes = try codec.from_base64(fragment)
  linked = try json.try_decode<Lesson>(try bytes.utf8())
  if linked.lie is some(lie) and (linked.pitch is none or not lie.suits(linked.series)) {
    return none
  }

  linked
}

// Following the same link again doesn't change the address, but the browser still sends a popstate.
task follow_link {
  loop {
    if router.fragment() != "" { open_link(router.fragment()) }
    await Window.wait_for(["popstate"])
  }
}

fn open_link(fragment: Str) {
  linked = decode(fragment) else {
    warn_of_damage()
    return
  }

  warn_of_damage.stop()
  show.open(linked.series)
  if linked.pitch is some(pitch) { show.sell(pitch) }
  if linked.lie is some(lie) { show.take_up(lie) }
}

// Only a toast with a button can be taken back, by stopping the action that waits on it.
action warn_of_damage() {
  restart if running

  warning = "That link is damaged. Ask for it again."
  _ = await toasts.show_with_button(warning, "OK", kind: :error, duration: 0s)
}

// Once other figures are on the stage, a reload shouldn't bring the link's back.
task leave_link {
  restart on show.current.series

  if decode(router.fragment()) is some(linked) and linked.series != show.current.series {
    router.replace("#")
  }
}

pub action copy_link() {
  skip if running

  (address, _) = window.location.href.cut('#')
  if await Clipboard.write("{address}#{codec.base64_url(json.encode(@lesson))}") {
    toasts.show("Link copied. Your class can open it on their own devices.", kind: :success)
  } else {
    toasts.show("This browser wouldn’t copy the link.", kind: :error)
  }
}
