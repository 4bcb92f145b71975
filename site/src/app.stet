// The page: the beach, and the panels that lie over it.
import widgets/toasts
import ./stage { Stage }
import ./tray { Tray }

view Page() {
  <main class="light">
    <Stage/>
    <Tray/>
    <toasts.ToastList/>
    if stage.has_gpu == false {
      <p class="panel no-gpu" role="alert">"This beach needs a browser that has WebGPU."</p>
    }
  </main>
}
