// All that it takes to make a window in glass.
import ../glazier/inspection { Piece, inspect }
import ../window/glass { Glass }
import ../window/grid { window_height, window_width }
import ../window/leading { Leading }
import ../window/picture { Patch }
import ./blanks { Blank }
import ./labels { Label }
import ./sheets { Sheet, is_called_for, is_too_big, lay_out, times_laid }
import ./sizes { Sizes }
import ./templates { Shape, Template, are_numbered, templates_of }

pub const frame_length = 2 * (window_width + window_height)

// The pieces of one color, and the sheets to buy for them.
pub data Batch { glass: Glass, pieces: List<Template>, sheets: List<Sheet> }

// `pieces` and `labels` are in order of number, and `lead` is in millimeters.
pub data Papers { pieces: List<Template>, labels: List<Label>, batches: List<Batch>, lead: Int }

// The glass is laid out on all three sizes of sheet.
pub fn Papers.of(leading: Leading, picture: [Patch]) -> Papers {
  claim are_numbered(result.pieces, inspect(leading, picture).pieces)
  claim result.pieces.sum(it => it.shape.halves) == 2 * 288_000
  claim are_batches_of(result.batches, result.pieces, Sizes.all())
  claim result.lead == leading.millimeters()

  pieces = templates_of(inspect(leading, picture).pieces)
  Papers {
    labels: pieces.map(Label.of),
    batches: batches_of(pieces, Sizes.all()),
    pieces,
    lead: leading.millimeters(),
  }
}

// The same papers, with the glass laid out afresh. That's much quicker than making them again.
pub fn Papers.laid_out_on(self, sizes: Sizes) -> Papers {
  claim identical(result, Papers { ..self, batches: result.batches })
  claim are_batches_of(result.batches, result.pieces, sizes)

  Papers { ..self, batches: batches_of(@pieces, sizes) }
}

pub fn halves_of(pieces: [Template]) -> Int { pieces.sum(it => it.shape.halves) }

pub fn Batch.squares(self) -> Int { @sheets.sum(it => it.stock.squares) }
pub fn Papers.squares(self) -> Int { @batches.sum(Batch.squares) }

// The numbers of the pieces that no checked size takes.
pub fn Papers.too_big_for(self, sizes: Sizes) -> List<Int> {
  @pieces.filter(it => is_too_big(Blank.of(it), sizes)).map(it => it.number)
}

// Each color has one batch, and they go by their lowest numbers.
spec fn are_batches_of(batches: [Batch], pieces: [Template], sizes: Sizes) -> Bool {
  (every batch in batches { is_batch_of(batch, pieces, sizes) })
    and (every piece in pieces {
      any batch in batches { batch.glass == piece.shape.glass }
    })
    and every j, b in batches {
      every i in 0..j { batches[i].glass != b.glass }
    }
}

// Its sheets have one blank for each piece of its color, and no other.
spec fn is_batch_of(batch: Batch, pieces: [Template], sizes: Sizes) -> Bool {
  batch.pieces == pieces.filter(it => it.shape.glass == batch.glass)
    and (every sheet in batch.sheets { is_called_for(sheet, sizes) })
    and every blank: Blank {
      times_laid(blank, batch.sheets) == batch.pieces.map(Blank.of).count(it => it == blank)
    }
}

fn batches_of(pieces: [Template], sizes: Sizes) -> List<Batch> {
  claim are_batches_of(result, pieces, sizes)

  var batches = List<Batch>()
  for piece in pieces {
    if not batches.any(it => it.glass == piece.shape.glass) {
      batches.push(Batch.of(piece.shape.glass, pieces, sizes))
    }
  }

  batches
}

fn Batch.of(glass: Glass, all: [Template], sizes: Sizes) -> Batch {
  claim result.glass == glass and is_batch_of(result, all, sizes)

  pieces = all.filter(it => it.shape.glass == glass)
  Batch { glass, sheets: lay_out(pieces.map(Blank.of), sizes), pieces }
}
