// The sliders, the message field, and the controls that guide her hand.
import widgets/shortcuts { Command }
import ./message { Message }
import ./ride { Percent, Settings }

pub type Press = back | next

pub const presses: List<Command<Press>> = [
  Command { id: :back, label: "Back a cell", keys: "left" },
  Command { id: :next, label: "Next cell", keys: "right" },
]

table road_name(roughness: Percent) -> Str {
  0       => "glass"
  1..=34  => "patched"
  35..=74 => "potholed"
  else    => "dreadful"
}

table grip_name(anchor: Percent) -> Str {
  0..=24  => "loose"
  25..=64 => "resting"
  65..=94 => "firm"
  else    => "anchored"
}

pub view Sliders(edit settings: Settings) {
  // A slider keeps the arrow keys to itself.
  <label on.keydown={event.stop_propagation()}>
    <span>"Road " <b>{road_name(@settings.roughness)}</b></span>
    <input
      type="range"
      aria-label="Road roughness"
      min="0"
      max="100"
      value={edit @settings.roughness}
    />
  </label>
  <label on.keydown={event.stop_propagation()}>
    <span>"Reading " <b>"{@settings.speed} wpm"</b></span>
    <input type="range" aria-label="Reading speed" min="12" max="120" value={edit @settings.speed}/>
  </label>
  <label on.keydown={event.stop_propagation()}>
    <span>"Hand " <b>{grip_name(@settings.anchor)}</b></span>
    <input type="range" aria-label="Hand anchor" min="0" max="100" value={edit @settings.anchor}/>
  </label>
}

pub view MessageForm(on.send: Message) {
  var draft = ""
  var problem: Text? = none

  fn send() {
    line = message.emboss(@draft) catch refusal {
      @problem = refusal.explanation()
      return
    }

    (@draft, @problem) = ("", none)
    on.send(line)
  }

  <form on.submit={send()} on.input={@problem = none}>
    <input
      aria-label="Your message"
      placeholder="Write her a message"
      autocomplete="off"
      value={edit @draft}
    />
    <button class="primary">"Hand it to her"</button>
  </form>
  if @problem is some(problem) { <p class="alert warning" role="alert">{problem}</p> }
}

// `caption` explains the cell whose index is `cell`.
pub view Guide(is_on: Bool, cell: Size?, caption: Str, on.switch: Bool, on.press: Press) {
  <div class="guide">
    <label>
      <input type="checkbox" role="switch" checked={is_on} on.change={on.switch(checked)}/>
      "Guide her hand"
    </label>
    for press in presses key press.label {
      <button disabled={not is_on} on.click={on.press(press.id)}>{press.label}</button>
    }
    <p id="caption" role="status">
      // Each cell gets a new element, so that a screen reader announces both of a double letter.
      if cell is some(index) { <b key={index}>{caption}</b> }
    </p>
  </div>
}
