// The page: the beach, and the panels that lie over it.
import ./stage { Stage }

view Page() {
  <main class="light">
    <Stage/>
    if stage.has_gpu == false {
      <p class="panel no-gpu" role="alert">"This beach needs a browser that has WebGPU."</p>
    }
  </main>
}
