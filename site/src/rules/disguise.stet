// Whether a typed answer can be made out on the paper, without the can.
import ./design { Design }
import ./lettering

pub fn is_easy_to_spot(design: Design) -> Bool {
  lettering.is_easy_to_spot(design.answer, design.layout)
}
