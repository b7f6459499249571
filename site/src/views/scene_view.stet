// Draws the can on its sheet, in perspective. These views go inside an <svg>.
import ../rules/camera { Camera }
import ../rules/scene
import ../rules/vector { Vector }
import ../rules/warp { Sheet }
import ./paths
import ./view_box { ViewBox }

// The whole can and some of the paper before it.
pub fn whole_can(camera: Camera, aspect: F64) -> ViewBox {
  radius = camera.can.radius()
  top = camera.project(Vector { y: -radius }, F64(camera.can.height))
  ViewBox.around(
    Vector { x: -850.0, y: max(top.y, -2600.0) - 120.0 },
    Vector { x: 1850.0, y: 1750.0 },
    aspect,
  )
}

// The lower part of the can, where the answer is.
pub const close_up = ViewBox {
  corner: Vector { x: -250.0, y: -330.0 },
  size: Vector { x: 1500.0, y: 1400.0 },
}

// `id` has to be different for each scene on the page.
pub view Scene(id: Int, sheet: Sheet, camera: Camera) {
  live area = sheet.setup.paper.ink_area()

  <path class="paper" d={paths.ring(scene.flat_area(camera, sheet.setup.paper.whole()))}/>
  for i, smear in sheet.smears key i {
    <path class="ink" d={paths.ring(scene.flat_ink(camera, smear.edge, @area))}/>
  }
  <Reflection id={id} sheet={sheet} camera={camera}/>
}

// Just the can, with the ink's reflection in it.
pub view Reflection(id: Int, sheet: Sheet, camera: Camera) {
  live area = sheet.setup.paper.ink_area()

  <ShinyCan sheet={sheet} camera={camera}>
    <clipPath id="printed-{id}">
      <path d={paths.ring(scene.reflected_area(camera, @area))}/>
    </clipPath>
    <g class="reflection" clip-path="url(#printed-{id})">
      for i, smear in sheet.smears key i {
        <path
          class="ink"
          d={scene.reflected_ink(camera, smear.edge).map(it => paths.ring(it)).join("")}
        />
      }
    </g>
  </ShinyCan>
}

// The can, with the paper's reflection in it. Its children are drawn on its side, under the shine.
pub view ShinyCan(sheet: Sheet, camera: Camera, children: view()) {
  live side = paths.ring(scene.can_side(camera))
  live radius = camera.can.radius()
  live height = F64(camera.can.height)

  <path class="shadow" d={paths.ring(scene.disc(camera, @radius * 1.05, 0.0))}/>
  <path fill="url(#steel)" d={@side}/>
  <path class="paper" d={paths.ring(scene.reflected_area(camera, sheet.setup.paper.whole()))}/>
  children()
  <path class="shine" fill="url(#shine)" d={@side}/>
  if camera.height() > @height {
    <path class="rim" fill="url(#lid)" d={paths.ring(scene.disc(camera, @radius, @height))}/>
    <path class="well" d={paths.ring(scene.disc(camera, @radius * 0.86, @height))}/>
  }
}

// The gradients that make a can look polished. The page draws these once.
pub view Metals() {
  <svg class="metals" aria-hidden="true">
    <linearGradient id="steel">
      <stop offset="0" stop-color="#16282b"/>
      <stop offset="0.16" stop-color="#5d7a80"/>
      <stop offset="0.27" stop-color="#a9bdc2"/>
      <stop offset="0.42" stop-color="#3d585d"/>
      <stop offset="0.72" stop-color="#263f43"/>
      <stop offset="0.88" stop-color="#6c878c"/>
      <stop offset="1" stop-color="#16282b"/>
    </linearGradient>
    <linearGradient id="shine">
      <stop offset="0" stop-color="#0d1b26" stop-opacity="0.75"/>
      <stop offset="0.07" stop-color="#2c4456" stop-opacity="0.28"/>
      <stop offset="0.2" stop-color="#9db4c6" stop-opacity="0.16"/>
      <stop offset="0.27" stop-color="#ffffff" stop-opacity="0.34"/>
      <stop offset="0.34" stop-color="#9db4c6" stop-opacity="0.14"/>
      <stop offset="0.72" stop-color="#51697c" stop-opacity="0.2"/>
      <stop offset="0.93" stop-color="#2c4456" stop-opacity="0.32"/>
      <stop offset="1" stop-color="#0d1b26" stop-opacity="0.75"/>
    </linearGradient>
    <linearGradient id="lid" x2="1" y2="1">
      <stop offset="0" stop-color="#f4f7fa"/>
      <stop offset="0.45" stop-color="#aab6c1"/>
      <stop offset="0.6" stop-color="#d5dde4"/>
      <stop offset="1" stop-color="#7b8894"/>
    </linearGradient>
  </svg>
}
