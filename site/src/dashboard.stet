// The controls below the windshield.
import icons { Icon }

import ./audio
import ./car
import ./commands { Command }
import ./finger { Tip }
import ./glass { Glass }
import ./inside { Inside }
import ./wipers { Speed }

pub view Dashboard() {
  <footer>
    <h1>"Finger on a " <em>"Foggy Windshield"</em></h1>
    <div class="controls">
      <TipChoice/>
      <button class="primary breathe" on.click={car.breathe()}>
        <Icon name={icons.wind}/>"Breathe"
      </button>
      <WiperSwitch/>
    </div>
    <div class="tools">
      <Tool command={:take_back} caption="Take back" disabled={not car.can_take_back}>
        <Icon name={icons.undo_2}/>
      </Tool>
      <Tool command={:put_back} caption="Put back" disabled={not car.can_put_back}>
        <Icon name={icons.redo_2}/>
      </Tool>
      <Tool command={:clean} caption="Clean"><Icon name={icons.spray_can}/></Tool>
      <Tool command={:save_photo} caption="Photo"><Icon name={icons.camera}/></Tool>
      <Tool command={:copy_link} caption="Send"><Icon name={icons.send}/></Tool>
      <Tool command={:toggle_sound} caption="Sound" aria-pressed={audio.is_on}>
        <Icon name={if audio.is_on { icons.volume_2 } else { icons.volume_x }}/>
      </Tool>
      <Tool command={:help} caption="Help"><Icon name={icons.info}/></Tool>
    </div>
  </footer>
}

view Tool(command: Command, caption: Str, children: view(), ...button) {
  <button
    class="plain"
    aria-label={command.label}
    data-tip={command.label}
    data-tip-keys={command.keys.upper_ascii()}
    on.click={commands.run(command)}
    ...
  >
    children()
    {caption}
  </button>
}

view TipChoice() {
  <fieldset>
    <legend>"Draw with"</legend>
    for tip in Tip.all {
      <button
        class="plain"
        aria-label={tip.label}
        data-tip={tip.label}
        aria-pressed={tip == car.tip}
        on.click={car.choose_tip(tip)}
      >
        <span class="dot" style.width="{(4.0 * tip.radius.sqrt()).round()}px"></span>
      </button>
    }
  </fieldset>
}

view WiperSwitch() {
  // These buttons neither clean the glass, nor take anything back, nor rub it, nor fog it.
  claim never uses car.swap
  claim never uses car.take_back
  claim never uses Glass.rub
  claim never uses Inside.breathe

  <fieldset>
    <legend>"Wipers"</legend>
    for speed in Speed.all {
      <button
        class="plain"
        aria-pressed={speed == car.wiper_speed}
        on.click={car.set_wipers(speed)}
      >
        {speed.label}
      </button>
    }
  </fieldset>
}
