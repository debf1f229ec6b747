import icons { Icon }
import ../bench/workshop
import ../designs/catalog { Pattern, Subject, patterns_per_subject }

pub view PatternBook() {
  live open = workshop.pattern

  <nav class="book" aria-label="Patterns">
    <div class="subjects">
      for subject in Subject.all {
        <a
          href={link_to(Pattern { ..@open, subject })}
          aria-current={if subject == @open.subject { "page" }}
        >
          {subject.label}
        </a>
      }
    </div>
    <div class="leaf">
      <a class="button ghost icon" href={link_to(@open.turned(-1))} aria-label="Previous pattern">
        <Icon name={icons.chevron_left}/>
      </a>
      <div>
        <h2>{workshop.design.title}</h2>
        <small class="muted">"No. {@open.number} of {patterns_per_subject}"</small>
      </div>
      <a class="button ghost icon" href={link_to(@open.turned(1))} aria-label="Next pattern">
        <Icon name={icons.chevron_right}/>
      </a>
    </div>
  </nav>
}

pub fn link_to(pattern: Pattern) -> Href { "/?pattern={pattern.id()}" }
