// Everything that the setter has chosen, which is what's saved and what Undo goes back through.
import json { Json }
import ./clue { Clue }
import ./drawing { Drawing, max_strokes }
import ./lettering { Layout }
import ./setup { Setup }
import ./warp { Sheet, warp }

pub const max_sheets = 10

// There's a drawing and a clue for each sheet. `answer` and `layout` are what the drawings were
// lettered from. The answer is empty if they weren't.
pub data Design {
  drawings: List<Drawing>,
  clues: List<Clue>,
  setup: Setup,
  answer: Text = "",
  layout: Layout = :stacked,
  title: Text = "",
  has_instructions: Bool = true,
  is_numbered: Bool = true,
}
  where 1 <= drawings.size <= max_sheets
    and strokes_in(drawings) <= max_strokes
    and clues.size == drawings.size

pub Design is Json {
  is_saved = true
  version = 3

  fn upgrade(take old: DesignV2) -> Design {
    Design {
      clues: old.drawings.map(_ => Clue("")),
      drawings: old.drawings,
      setup: old.setup,
      answer: old.answer,
      layout: old.layout,
      title: old.title,
      has_instructions: old.has_instructions,
      is_numbered: old.is_numbered,
    }
  }
}

// A design from before the sheets had clues.
data DesignV2 {
  drawings: List<Drawing>,
  setup: Setup,
  answer: Text = "",
  layout: Layout = :stacked,
  title: Text = "",
  has_instructions: Bool = true,
  is_numbered: Bool = true,
} where 1 <= drawings.size <= max_sheets and strokes_in(drawings) <= max_strokes

pub DesignV2 is Json {
  version = 2

  fn upgrade(take old: DesignV1) -> DesignV2 {
    DesignV2 {
      drawings: [Drawing { ..old.drawing, is_typed: not old.answer.is_empty() }],
      setup: old.setup,
      answer: old.answer,
      layout: old.layout,
      title: old.title,
      has_instructions: old.has_instructions,
    }
  }
}

// A design from when a puzzle had just one sheet.
data DesignV1 {
  drawing: Drawing,
  setup: Setup,
  answer: Text = "",
  layout: Layout = :stacked,
  title: Text = "",
  has_instructions: Bool = true,
}

pub DesignV1 is Json

pub fn strokes_in(drawings: [Drawing]) -> Int { drawings.sum(drawing => drawing.strokes.size) }

pub fn example() -> Design {
  drawing = lettering.write("SECRET", :stacked) catch _ { panic("the alphabet has these letters") }
  Design {
    drawings: [drawing],
    clues: [""],
    setup: setup.usual,
    answer: "SECRET",
    title: "A Moment of Reflection",
  }
}

// Every tool changes a sheet's drawing through this, so drawing on one never changes another.
pub fn Design.with_drawing(self, sheet: Int, drawing: Drawing) -> Design {
  claim result.drawings == @drawings.with_item_at(sheet, drawing)
  claim result == Design { ..self, drawings: result.drawings }

  var drawings = @drawings
  drawings[sheet] = drawing
  Design { ..self, drawings }
}

// Replaces all the sheets' drawings. The clues keep their places, as far as there are sheets.
pub fn Design.with_drawings(self, drawings: [Drawing]) -> Design {
  claim result == Design { ..self, drawings: result.drawings, clues: result.clues }
  claim result.drawings == drawings
  claim every i, clue in result.clues {
    clue == if i < @clues.size { @clues[i] } else { "" }
  }

  clues = List<Clue>.filled_by(drawings.size, i => @clues.get(i) else "")
  Design { ..self, drawings: copy drawings, clues }
}

// A clue changes nothing else, so no curve, no mark and no other sheet's clue.
pub fn Design.with_clue(self, sheet: Int, clue: Clue) -> Design {
  claim result.clues == @clues.with_item_at(sheet, clue)
  claim result == Design { ..self, clues: result.clues }

  var clues = @clues
  clues[sheet] = clue
  Design { ..self, clues }
}

pub fn Design.sheets(self) -> List<Sheet> {
  claim result.size == @drawings.size
  claim every i, drawing in @drawings { identical(result[i], warp(drawing, @setup)) }

  @drawings.map(drawing => warp(drawing, @setup))
}

pub fn Design.lettered(self, answer: Str, layout: Layout) -> Design {
  claim if succeeds {
    every i, clue in result.clues {
      clue == if i < @clues.size { @clues[i] } else { "" }
    }
  }

  Design { ..@with_drawings(lettering.write_sheets(answer, layout)), answer: answer.trim(), layout }
}

// The parts that the answer was cut into. A file that was edited by hand may have an answer that
// can't be written, and so wasn't.
pub fn Design.parts(self) -> List<Text> {
  if @layout != :sheet_by_sheet { return [] }
  lettering.parts_of(@answer) catch _ { [] }
}

// The page knows what the drawings say only while their strokes are just as they were lettered.
pub fn Design.is_as_typed(self) -> Bool {
  typed = @lettered(@answer, @layout) catch _ { return false }
  typed.drawings.map(drawing => drawing.strokes) == @drawings.map(drawing => drawing.strokes)
}
