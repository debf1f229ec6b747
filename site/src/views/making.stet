// The papers of the lit window. They're only drawn while it's lit, so they close when it isn't.
import icons { Icon }
import extra/zoomable { Zoomable }
import widgets/dialog
import ../bench/workshop
import ../papers/papers { Papers, frame_length, halves_of }
import ./cartoon { Cartoon }
import ./cutting_list { CuttingList, area_text }

pub view MakeWindow() {
  var is_open = false

  <button on.click={@is_open = true}><Icon name={icons.ruler}/>"Make this window"</button>
  if @is_open { <PapersDialog on.close={@is_open = false}/> }
}

view PapersDialog(on.close) {
  live papers = Papers.of(workshop.leading, workshop.design.picture)
  live name = "{workshop.pattern.subject.label} {workshop.pattern.number}: {workshop.design.title}"

  <dialog.Dialog aria-label="Make this window" class="papers light" on.close={on.close()}>
    <header>
      <h2 tabindex="-1" autofocus>{@name}</h2>
      <button class="ghost icon close" aria-label="Close" on.click={on.close()}>
        <Icon name={icons.x}/>
      </button>
    </header>
    <Totals papers={@papers}/>
    <div class="spread">
      <section class="overview" aria-label="The cartoon">
        <h3>"The cartoon"</h3>
        <Zoomable label="The cartoon, to zoom in on">
          <Cartoon papers={@papers} paint={workshop.design.paint}/>
        </Zoomable>
      </section>
      <section class="cutting" aria-label="The cutting list">
        <h3>"The cutting list"</h3>
        <CuttingList papers={@papers}/>
      </section>
    </div>
  </dialog.Dialog>
}

view Totals(papers: Papers) {
  <dl class="totals">
    <div>
      <dt>"Pieces"</dt>
      <dd>
        "{papers.pieces.size.with_commas()} in {papers.batches.size.with_noun("color", "colors")}"
      </dd>
    </div>
    <div><dt>"Area"</dt><dd>"{area_text(halves_of(papers.pieces))} mm²"</dd></div>
    <div><dt>"Lead"</dt><dd>"{papers.lead.with_commas()} mm"</dd></div>
    <div><dt>"Frame"</dt><dd>"{frame_length.with_commas()} mm"</dd></div>
  </dl>
}
