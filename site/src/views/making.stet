// The papers of the lit window. They're only drawn while it's lit, so they close when it isn't.
import icons { Icon }
import storage
import extra/zoomable { Zoom, Zoomable }
import widgets/dialog
import ../bench/workshop
import ../papers/order { Order }
import ../papers/papers { Papers, frame_length, halves_of }
import ../papers/sizes { Sizes, Stock }
import ./cartoon { Cartoon, cartoon_file }
import ./cutting_list { CuttingList, area_text }
import ./glass_to_buy { GlassToBuy, SheetOf }
import ./printout { Printout }
import ./sheet_sizes { SheetSizes }

// When making.css puts the papers side by side.
const is_wide = "(width > 63rem) and (height > 32rem)"

// One choice serves all the patterns.
live sizes = storage.slot("sheet-sizes", Sizes.all())

pub view MakeWindow() {
  var is_open = false

  <button on.click={@is_open = true}><Icon name={icons.ruler}/>"Make this window"</button>
  if @is_open { <PapersDialog on.close={@is_open = false}/> }
}

view PapersDialog(on.close) {
  live papers = Papers.of(workshop.leading, workshop.design.picture)
  live order = Order.of(@papers, @sizes.value)
  live name = "{workshop.pattern.subject.label} {workshop.pattern.number}: {workshop.design.title}"
  var picked: Int? = none
  var zoom = Zoom()

  // Side by side, the piece's sheet scrolls into view. Otherwise a card shows it under the list.
  action pick(number: Int) {
    restart if running

    @picked = if @picked == number { none } else { number }
    if @picked is none { return }
    @zoom = Zoom()
    await next_draw()
    if Window.matches_media(is_wide) {
      show_picked_sheet()
    } else {
      Window.scroll_into_view("picked-row")
    }
  }

  // Side by side, the checkboxes stay put while the picked piece's new sheet scrolls into view.
  action check_size(stock: Stock, is_checked: Bool) {
    restart if running

    @sizes.change(it => it.set(stock, is_checked))
    if @picked is none or not Window.matches_media(is_wide) { return }
    await next_draw()
    show_picked_sheet()
  }

  // A sheet may be taller than its column, and then it's the blank that has to show.
  fn show_picked_sheet() {
    Window.scroll_into_view("picked-sheet")
    Window.scroll_into_view("picked-blank")
  }

  fn download() {
    drawing = cartoon_file(@name, @papers, workshop.design.paint)
    file_name = "{workshop.pattern.id()}-cartoon.svg"
    Files.download(Files.from_bytes(file_name, "image/svg+xml", drawing.bytes))
  }

  <dialog.Dialog aria-label="Make this window" class="papers light" on.close={on.close()}>
    <Printout name={@name} papers={@papers} paint={workshop.design.paint}/>
    <header>
      <h2 tabindex="-1" autofocus>{@name}</h2>
      <button class="ghost icon close" aria-label="Close" on.click={on.close()}>
        <Icon name={icons.x}/>
      </button>
    </header>
    <div class="summary">
      <Totals papers={@papers} order={@order}/>
      <div class="row taking-away">
        <button class="primary" on.click={Window.print()}>
          <Icon name={icons.printer}/>"Print"
        </button>
        <button on.click={download()}><Icon name={icons.download}/>"Download the cartoon"</button>
      </div>
    </div>
    <div class="spread">
      <section class="overview" aria-label="The cartoon">
        <h3>"The cartoon"</h3>
        <Zoomable label="The cartoon, to zoom in on" zoom={edit @zoom}>
          <Cartoon papers={@papers} paint={workshop.design.paint} picked={@picked}/>
        </Zoomable>
      </section>
      <section class="cutting" aria-label="The cutting list">
        <h3>"The cutting list"</h3>
        <p class="muted hint">"Pick a piece to see it on the cartoon and on its sheet."</p>
        <CuttingList papers={@papers} picked={@picked} on.pick={pick(value)}/>
        if @picked is some(number) {
          <aside class="whereabouts" aria-label="Where piece {number} is">
            <Cartoon papers={@papers} paint={workshop.design.paint} picked={number}/>
            <SheetOf number={number} order={@order}/>
          </aside>
        }
      </section>
      <section class="buying" aria-label="Glass to buy">
        <h3>"Glass to buy"</h3>
        <p class="muted">
          "{squares_text(@order)} in all. A small sheet counts as one, a half as two, and a large as four."
        </p>
        <SheetSizes sizes={@order.sizes} on.check={check_size(value.0, value.1)}/>
        <GlassToBuy order={@order} picked={@picked}/>
      </section>
    </div>
  </dialog.Dialog>
}

view Totals(papers: Papers, order: Order) {
  <dl class="totals">
    <div>
      <dt>"Pieces"</dt>
      <dd>
        "{papers.templates.size.with_commas()} in {papers.batches.size.with_noun("color", "colors")}"
      </dd>
    </div>
    <div><dt>"Area"</dt><dd>"{area_text(halves_of(papers.templates))} mm²"</dd></div>
    <div><dt>"Lead"</dt><dd>"{papers.lead.with_commas()} mm"</dd></div>
    <div><dt>"Frame"</dt><dd>"{frame_length.with_commas()} mm"</dd></div>
    <div><dt>"Glass"</dt><dd>{squares_text(order)}</dd></div>
  </dl>
}

fn squares_text(order: Order) -> Text { order.squares().with_noun("square", "squares") }
