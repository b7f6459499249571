// Everything that the setter has chosen, which is what's saved and what Undo goes back through.
import json { Json }
import ./drawing { Drawing }
import ./lettering { Layout }
import ./setup { Setup }

// `answer` and `layout` are what the drawing was lettered from. The answer is empty if it wasn't.
pub data Design {
  drawing: Drawing,
  setup: Setup,
  answer: Text = "",
  layout: Layout = :stacked,
  title: Text = "",
  has_instructions: Bool = true,
}

pub Design is Json

pub fn example() -> Design {
  drawing = lettering.write("SECRET", :stacked) catch _ { panic("the alphabet has these letters") }
  Design { drawing, setup: setup.usual, answer: "SECRET", title: "A Moment of Reflection" }
}

pub fn Design.lettered(self, answer: Str, layout: Layout) -> Design {
  Design { ..self, drawing: lettering.write(answer, layout), answer: answer.trim(), layout }
}

// The page knows what a drawing says only while its strokes are just as they were lettered.
pub fn Design.is_as_typed(self) -> Bool {
  typed = lettering.write(@answer, @layout) catch _ { return false }
  typed.strokes == @drawing.strokes
}
