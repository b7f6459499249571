// The preview of what a solver will see in the can.
import ../rules/camera { Camera }
import ../workshop
import ./scene_view { Scene, whole_can }

pub view LookPanel() {
  live camera = Camera(workshop.design.setup.can, workshop.design.setup.eye)

  <section class="panel look-panel" aria-labelledby="look-heading">
    <h2 id="look-heading">"Look in the can"</h2>
    <svg
      id="preview"
      class="picture"
      viewBox={whole_can(@camera, 1.0).attribute()}
      role="img"
      aria-label="The can on its sheet"
    >
      <Scene id={0} sheet={workshop.sheet} camera={@camera}/>
    </svg>
  </section>
}
