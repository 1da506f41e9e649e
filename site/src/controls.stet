// The sliders and the message field, below the picture.
import ./message { Message }
import ./ride { Percent, Settings }

table road_name(roughness: Percent) -> Str {
  0       => "glass"
  1..=34  => "patched"
  35..=74 => "potholed"
  else    => "dreadful"
}

table grip_name(anchor: Percent) -> Str {
  0..=24  => "loose"
  25..=64 => "resting"
  65..=94 => "firm"
  else    => "anchored"
}

pub view Sliders(edit settings: Settings) {
  <label>
    <span>"Road " <b>{road_name(@settings.roughness)}</b></span>
    <input
      type="range"
      aria-label="Road roughness"
      min="0"
      max="100"
      value={edit @settings.roughness}
    />
  </label>
  <label>
    <span>"Reading " <b>"{@settings.speed} wpm"</b></span>
    <input type="range" aria-label="Reading speed" min="12" max="120" value={edit @settings.speed}/>
  </label>
  <label>
    <span>"Hand " <b>{grip_name(@settings.anchor)}</b></span>
    <input type="range" aria-label="Hand anchor" min="0" max="100" value={edit @settings.anchor}/>
  </label>
}

pub view MessageForm(on.send: Message) {
  var draft = ""
  var problem: Text? = none

  fn send() {
    line = message.emboss(@draft) catch refusal {
      @problem = refusal.explanation()
      return
    }

    (@draft, @problem) = ("", none)
    on.send(line)
  }

  <form on.submit={send()} on.input={@problem = none}>
    <input
      aria-label="Your message"
      placeholder="Write her a message"
      autocomplete="off"
      value={edit @draft}
    />
    <button class="primary">"Hand it to her"</button>
  </form>
  if @problem is some(problem) { <p class="alert warning" role="alert">{problem}</p> }
}
