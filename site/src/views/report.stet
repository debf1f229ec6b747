// The glazier's five rules, each with its limit and whatever breaks it at the moment.
import icons { Icon }
import ../bench/workshop
import ../glazier/findings { Rule }

pub view Report() {
  <div class="report">
    <h2>"The glazier's limits"</h2>
    for rule in Rule.all { <RuleReport rule={rule}/> }
  </div>
}

view RuleReport(rule: Rule) {
  live breaches = workshop.findings.count(finding => finding.rule == rule)

  <section class="rule rule-{rule.name}">
    <h3>
      {rule.title}
      if @breaches == 0 {
        <span class="tally kept"><Icon name={icons.check}/>"kept"</span>
      } else {
        <span class="tally">"{@breaches} to mend"</span>
      }
    </h3>
    <p class="limit muted">{rule.limit()}</p>
    <ul>
      for i, finding in workshop.findings key i {
        if finding.rule != rule { continue }
        <li>
          <button
            class="plain finding"
            aria-pressed={workshop.singled_out == i}
            on.click={workshop.single_out(i)}
          >
            {finding.description}
          </button>
        </li>
      }
    </ul>
  </section>
}
