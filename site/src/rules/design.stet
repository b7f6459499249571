// Everything that the setter has chosen, which is what's saved and what Undo goes back through.
import json { Json }
import ./drawing { Drawing }
import ./lettering
import ./setup { Setup }

// `answer` is the text that the drawing was lettered from, and is empty if there wasn't any.
pub data Design { drawing: Drawing, setup: Setup, answer: Text = "", title: Text = "" }
pub Design is Json

pub fn example() -> Design {
  drawing = lettering.write("EUREKA") catch _ { panic("the alphabet has these letters") }
  Design { drawing, setup: setup.usual, answer: "EUREKA", title: "A Moment of Reflection" }
}

pub fn Design.lettered(self, answer: Str) -> Design {
  Design { ..self, drawing: lettering.write(answer), answer: answer.trim() }
}
