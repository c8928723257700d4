// What the dashboard's buttons and the keyboard's shortcuts do.
import browser
import widgets/shortcuts
import widgets/toasts

import ./audio
import ./car
import ./drawing { Drawing }
import ./finger { Tip }
import ./message
import ./undo
import ./wipers { Speed }

pub table Command  | label: Str          | keys: Str {
  breathe          | "Breathe"           | "b"
  next_tip         | "Change finger"     | "f"
  next_wiper_speed | "Switch the wipers" | "w"
  clean            | "Clean the glass"   | "c"
  save_photo       | "Save a photo"      | "p"
  copy_link        | "Send as a secret"  | "l"
  toggle_sound     | "Sound"             | "s"
  help             | "Help"              | "?"
  take_back        | "Take back"         | "z"
  put_back         | "Put back"          | "y"
}

pub live keyed = Command.all.map(command => shortcut(command, command.keys))
  + [shortcut(:take_back, "mod+z"), shortcut(:put_back, "mod+shift+z")]

fn shortcut(command: Command, keys: Str) -> shortcuts.Command<Command> {
  shortcuts.Command { id: command, label: command.label, keys }
}

pub var shows_help = false

pub fn run(command: Command) {
  // The wipers' key leaves the drawing alone.
  claim if command == :next_wiper_speed {
    identical(car.windshield.inside, old car.windshield.inside)
      and identical(car.sketch, old car.sketch)
  }

  match command {
    :breathe => car.breathe()
    :next_tip => car.choose_tip(Tip.all[(Int(car.tip) + 1) % Tip.all.size])
    :next_wiper_speed => car.set_wipers(Speed.all[(Int(car.wiper_speed) + 1) % Speed.all.size])
    :take_back => car.take_back()
    :put_back => car.put_back()
    :clean => clean()
    :save_photo => save_photo()
    :copy_link => copy_link()
    :toggle_sound => audio.toggle()
    :help => @shows_help = true
  }
}

pub fn close_help() { @shows_help = false }

fn clean() {
  undo.offer(car.swap(Drawing.blank()), "The glass is clean, ghosts and all.")
}

action save_photo() {
  skip if running

  canvas = document.element("canvas#picture")
  if await canvas.blob("image/png") is some(photo) {
    Files.download(File([photo], "foggy-windshield.png", type: "image/png"))
  } else {
    toasts.show("This browser couldn't take the photo.", kind: :error)
  }
}

action copy_link() {
  skip if running

  lines = car.sketch.lines()
  if lines.is_empty() { return toasts.show("Draw your secret first.") }
  text = message.encode(lines) else return toasts.show(
    "That's too much for a link. Take back some strokes, and try again.",
    kind: :warning,
  )

  address = window.location.href
  if await Clipboard.write("{address.cut('#').0}#{text}") {
    toasts.show("Link copied. They'll have to breathe to see it.", kind: :success)
  } else {
    toasts.show("This browser wouldn't copy the link.", kind: :error)
  }
}
