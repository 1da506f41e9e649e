// The page: it steps the ride 60 times a second, and has it drawn.
import browser
import gpu
import graphics
import shading { vec2 }
import widgets/shortcuts
import ./controls { Guide, MessageForm, Press, Sliders }
import ./markings
import ./picture { Picture }
import ./ride { Ride, Settings, Touch }
import ./sway { step_seconds }
import ./taps { Taps }

// A hidden tab gets no frames, so no more than this many seconds are made up at once.
const longest_gap = 0.26

var screen: HTMLCanvasElement? = none
var has_gpu: Bool? = none
var settings = first_settings()
var journey = Ride(first_settings())
var keys = shortcuts.Listener()
var tapping = Taps()
live progress = @journey.progress()
live printed = @journey.book.reader().printed.utf8_lossy()
live waiting = if @journey.book.is_on_message() { @journey.book.waiting.size } else { 0 }
live is_guided = @journey.book.is_guided
live captioned = @journey.book.captioned()
live caption = @journey.book.caption()

// Someone who has asked for less motion begins on a smooth road.
fn first_settings() -> Settings {
  wants_calm = window.match_media("(prefers-reduced-motion: reduce)").matches
  if wants_calm { Settings { roughness: 0, anchor: 100 } } else { Settings {} }
}

task travel {
  var last_frame = await Window.next_frame(), unspent = step_seconds / 2.0
  loop {
    now = await Window.next_frame()
    unspent += min((now - last_frame) / 1000.0, longest_gap)
    last_frame = now
    while unspent >= step_seconds {
      @journey.step(@settings)
      unspent -= step_seconds
    }
  }
}

// A browser may take its GPU away, as after a long sleep. The ride goes on without it meanwhile.
task find_gpu {
  loop {
    @has_gpu = await gpu.start()
    if @has_gpu == true {
      await gpu.lost()
      @has_gpu = none
    }

    await sleep(2s)
  }
}

task show {
  run while @has_gpu == true and @screen is some(canvas)

  grains = Picture()
  loop {
    _ = await Window.next_frame()
    graphics.resize_to_display(canvas)
    grains.draw(canvas, @journey)
  }
}

fn pass_on_press(press: Press) {
  match press {
    :back => @journey.go_back()
    :next => @journey.ask_next()
  }
}

fn touch_at(event: PointerEvent) -> Touch {
  place =
    picture.place_at(vec2(F32(event.x), F32(event.y)), vec2(F32(event.width), F32(event.height)))

  // Without a GPU, there's no cell to see, and so none to touch.
  cell = if @has_gpu == true { markings.cell_at(@journey, place) } else { none }
  Touch { cell, lines_turned: @journey.book.lines_turned }
}

fn pass_on_touch(touch: Touch?) { @journey.touch(touch else return) }

view Page() {
  <main
    class="dark"
    on.keydown={
      if @is_guided and @keys.press(event, controls.presses) is some(press) { pass_on_press(press) }
    }
    on.pointerdown={@tapping.pointer_down(event)}
    on.pointerup={pass_on_touch(@tapping.pointer_up(event))}
    on.pointercancel={@tapping.pointer_cancel(event)}
  >
    // An element that heard both presses and moves would capture the mouse.
    <div class="scene" on.pointermove={@tapping.pointer_move(event)}>
      // The canvas fills this. Without WebGPU, the text lies over it and would take its touches.
      <div class="picture" on.pointerdown={pass_on_touch(@tapping.begin(event, touch_at(event)))}>
        <canvas
          role="img"
          aria-label="A night bus made of glowing grains arches over the fingertip of a woman who is reading braille. What moves with her finger is sharp, and the rest streaks."
          on.mount={@screen = element}
        ></canvas>
        // What she has read is on the page as text too, for anyone who can't see the picture.
        <div class={if @has_gpu == false { "no-gpu" } else { "sr-only" }}>
          if @has_gpu == false { <p>"The picture needs a browser that has WebGPU."</p> }
          <p>"She has read: " <b id="printed">{@printed}</b></p>
        </div>
      </div>
      <p id="waiting" role="status">
        if @waiting > 0 {
          <b>{@waiting.with_noun("message", "messages")}</b> " waiting"
        }
      </p>
      <div class="title-row">
        <h1>"The Still Point Aboard"</h1>
        <p id="stop">
          if @progress.is_waiting { "Now at " } else { "Next stop " }
          <b>{@progress.stop.title}</b>
        </p>
      </div>
    </div>
    <div class="controls">
      <Guide
        is_on={@is_guided}
        cell={@captioned}
        caption={@caption}
        on.switch={@journey.set_guided(value)}
        on.press={pass_on_press(value)}
      />
      <Sliders settings={edit @settings}/>
      <button id="pothole" on.click={@journey.hit_pothole(1)}>"Hit a pothole"</button>
      <MessageForm on.send={@journey.hand_over(value)}/>
    </div>
  </main>
}
