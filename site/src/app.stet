// The page: it steps the ride 60 times a second, and has it drawn.
import browser
import gpu
import graphics
import ./picture { Picture }
import ./ride { Ride, Settings }
import ./sway { step_seconds }

// A hidden tab gets no frames, so no more than this many seconds are made up at once.
const longest_gap = 0.26

var screen: HTMLCanvasElement? = none
var has_gpu: Bool? = none
var settings = Settings {}
var journey = Ride(Settings {})

task travel {
  var last_frame = await Window.next_frame(), unspent = step_seconds / 2.0
  loop {
    now = await Window.next_frame()
    unspent += min((now - last_frame) / 1000.0, longest_gap)
    last_frame = now
    while unspent >= step_seconds {
      @journey.step(@settings)
      unspent -= step_seconds
    }
  }
}

// A browser may take its GPU away, as after a long sleep. The ride goes on without it meanwhile.
task find_gpu {
  loop {
    @has_gpu = await gpu.start()
    if @has_gpu == true {
      await gpu.lost()
      @has_gpu = none
    }

    await sleep(2s)
  }
}

task show {
  run while @has_gpu == true and @screen is some(canvas)

  grains = Picture()
  loop {
    _ = await Window.next_frame()
    graphics.resize_to_display(canvas)
    grains.draw(canvas, @journey)
  }
}

view Page() {
  <main class="dark">
    <div class="scene">
      <canvas
        role="img"
        aria-label="A night bus made of glowing grains arches over the fingertip of a woman who is reading braille. What moves with her finger is sharp, and the rest streaks."
        on.mount={@screen = element}
      ></canvas>
      if @has_gpu == false {
        <p class="no-gpu">"The picture needs a browser that has WebGPU."</p>
      }
    </div>
  </main>
}
