// The can's size and the eye's place, to drag or to type.
import ../workshop
import ./measure { Measure }
import ./side_view { SideView }

pub view TablePanel() {
  <section class="panel table-panel" aria-labelledby="table-heading">
    <SideView setup={workshop.design.setup}/>
    <div class="measures">
      <h2 id="table-heading">"Place the eye and size the can"</h2>
      <Measure quantity={:can_diameter}/>
      <Measure quantity={:can_height}/>
      <Measure quantity={:eye_distance}/>
      <Measure quantity={:eye_height}/>
      <Measure quantity={:eye_bearing}/>
    </div>
  </section>
}
