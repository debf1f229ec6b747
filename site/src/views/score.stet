// The score of a window that has been lit.
import icons { Icon }
import ../bench/apprentice
import ../bench/workshop
import ../glazier/ranks { Rank, rank_for }
import ./pattern_book { link_to }

pub view Score() {
  live lead = workshop.leading.millimeters()

  <section class="score" aria-label="Score">
    if apprentice.par is some(par) {
      rank = rank_for(@lead, par)
      <div class="stars" role="img" aria-label="{rank.stars} of 3 stars">
        for star in 1..=3 {
          <span class.earned={star <= rank.stars}><Icon name={icons.star}/></span>
        }
      </div>
      <h2>{rank.title}</h2>
      <p>{comparison(@lead, par)}</p>
      if Rank.all.get(Int(rank) + 1) is some(next) and next.most_lead(par) is some(most) {
        <p class="muted">
          "Get down to {most.with_commas()} mm for another star. Cutting a corner saves lead, if the colors allow it."
        </p>
      }
    }
    <a class="button primary" href={link_to(workshop.pattern.turned(1))}>"Lead another window"</a>
  </section>
}

fn comparison(lead: Int, par: Int) -> Text {
  if lead == par { return "Just as much lead as the apprentice used." }
  "{(lead - par).abs().with_commas()} mm {if lead < par { "less" } else { "more" }} than the apprentice used."
}

expect comparison(5000, 6200) == "1,200 mm less than the apprentice used."
expect comparison(6230, 6200) == "30 mm more than the apprentice used."
