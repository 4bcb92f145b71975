// The page: the beach, and the panels that lie over it.
import browser
import widgets/toasts
import ./controls { Controls }
import ./device
import ./input
import ./ledger { Ledger }
import ./pets { Pets }
import ./presses
import ./stage { Stage }
import ./tray { Tray }
import ./rules/colony { Colony }
import ./world/beach { Beach }
import ./world/gathering { Gathering }

// Nothing on the page can bury a shell without going through the step that waits out its minute.
claim never uses Colony.bury except [Gathering.step]

// Nor can it swap one without that step or a handing over, which both start the minute afresh.
claim never uses Colony.swap except [Gathering.step, Gathering.hand_over]
claim never uses Gathering.hand_over except [Beach.hand_over]

view Page() {
  <main
    class="light"
    on.mount={presses.stop_stray_clicks(element)}
    on.keydown={controls.press(event)}
    on.pointerdown={input.press_anywhere(event)}
  >
    <Stage/>
    <div class="top">
      <header class="panel title">
        <h1>"The Shell Exchange"</h1>
        <p>
          "Pick a shell and tap the sand. "
          <span>"Crabs line up by size, then all move house at once."</span>
        </p>
      </header>
      <Ledger/>
      <Pets/>
    </div>
    if input.crab_caption is some(caption) { <p class="panel caption">{caption}</p> }
    <Tray/>
    <Controls/>
    <toasts.ToastList/>
    if device.has_gpu == false {
      <p class="panel no-gpu" role="alert">"This beach needs a browser that has WebGPU."</p>
    }
  </main>
}
