// What the cartoon and the cutting list of a window show. None of it depends on the sizes of sheet,
// which only come into an Order.
import ../glazier/inspection { inspect }
import ../window/glass { Glass }
import ../window/grid { window_height, window_width }
import ../window/leading { Leading }
import ../window/picture { Patch }
import ./templates { Template, are_numbered, templates_of }

pub const frame_length = 2 * (window_width + window_height)

// The templates of one color.
pub data Batch { glass: Glass, templates: List<Template> }

// `templates` are in order of number, and `lead` is in millimeters.
pub data Papers { templates: List<Template>, batches: List<Batch>, lead: Int }

pub fn Papers.of(leading: Leading, picture: [Patch]) -> Papers {
  claim are_numbered(result.templates, inspect(leading, picture).pieces)
  claim result.templates.sum(it => it.shape.halves) == 2 * 288_000
  claim are_batches_of(result.batches, result.templates)
  claim result.lead == leading.millimeters()

  templates = templates_of(inspect(leading, picture).pieces)
  Papers { batches: batches_of(templates), templates, lead: leading.millimeters() }
}

pub fn halves_of(templates: [Template]) -> Int { templates.sum(it => it.shape.halves) }

// Each color has one batch, with just its own templates, in order.
spec fn are_batches_of(batches: [Batch], templates: [Template]) -> Bool {
  (every batch in batches { is_batch_of(batch, templates) })
    and (every template in templates {
      any batch in batches { batch.glass == template.shape.glass }
    })
    and every j, b in batches {
      every i in 0..j { batches[i].glass != b.glass }
    }
}

spec fn is_batch_of(batch: Batch, templates: [Template]) -> Bool {
  identical(batch.templates, templates.filter(it => it.shape.glass == batch.glass))
}

// They go by their lowest numbers.
fn batches_of(templates: [Template]) -> List<Batch> {
  claim are_batches_of(result, templates)

  var batches = List<Batch>()
  for template in templates {
    if not batches.any(it => it.glass == template.shape.glass) {
      batches.push(Batch.of(template.shape.glass, templates))
    }
  }

  batches
}

fn Batch.of(glass: Glass, all: [Template]) -> Batch {
  claim result.glass == glass and is_batch_of(result, all)

  Batch { glass, templates: all.filter(it => it.shape.glass == glass) }
}
