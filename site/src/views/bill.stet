// The lead that has been used, which is the score.
import ../bench/apprentice
import ../bench/workshop

pub view Bill() {
  <dl class="bill">
    <div class="used">
      <dt>"Lead used"</dt><dd>"{workshop.shown.millimeters().with_commas()} mm"</dd>
    </div>
    <div class="par">
      <dt>"The apprentice needed"</dt>
      <dd>
        if apprentice.par is some(par) { "{par.with_commas()} mm" } else { "…" }
      </dd>
    </div>
    if workshop.best is some(best) {
      <div class="best"><dt>"Your best"</dt><dd>"{best.with_commas()} mm"</dd></div>
    }
  </dl>
}
