// The can's size and the eye's place, to drag or to type.
import ../workshop
import ./measure { Measure, Quantity }
import ./side_view { SideView }

pub view TablePanel() {
  <section class="panel table-panel" aria-labelledby="table-heading">
    <SideView setup={workshop.design.setup}/>
    <div class="measures">
      <h2 id="table-heading">"Place the eye and size the can"</h2>
      for quantity in Quantity.all if quantity != :pen_width { <Measure quantity={quantity}/> }
    </div>
  </section>
}
