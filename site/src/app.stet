import ./designs/catalog { Pattern }
import ./glazier/inspection { inspect }
import ./views/artwork { Artwork, Materials }
import ./views/svg { view_box }

view Page() {
  live design = Pattern { subject: :birds, number: 1 }.design()

  <main class="workshop dark">
    <h1>"Leading the Window"</h1>
    <svg viewBox={view_box} width="480" role="img" aria-label={@design.title}>
      <Materials/>
      <Artwork
        design={@design}
        pieces={inspect(@design.borders, @design.picture).pieces}
        leading={@design.borders}
      />
    </svg>
  </main>
}
