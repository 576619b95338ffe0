// The parts that a report and the joint verdict share: the clerk's verdict, and his three figures.
import ../findings
import ../rules/look { Feature }
import ../rules/reading { Reading }
import ../rules/verdict { Verdict, verdict_on }
import ./clerk { Clerk, Mood }

pub view Headline(
  eyebrow: Str,
  reading: Reading,
  takes_focus: Bool = false,
  children: view() = view() {},
) {
  live verdict = verdict_on(reading)

  <header class="verdict">
    <Clerk mood={mood_at(@verdict)}/>
    <div>
      <p class="eyebrow">{eyebrow}</p>
      <h2 tabindex="-1" autofocus={takes_focus}>{findings.headline(@verdict)}</h2>
      <p class="explanation">{findings.explanation(reading)}</p>
      children()
    </div>
  </header>
}

table mood_at(verdict: Verdict) -> Mood {
  :clear(:number)                        => :delighted
  :guessing or :timing or :off_the_scale => :doubtful
  else                                   => :pleased
}

pub view NoVerdict(headline: Str, why: Str) {
  <header class="verdict">
    <Clerk mood={:waiting}/>
    <div>
      <h2>{headline}</h2>
      <p class="explanation">{why}</p>
    </div>
  </header>
}

// `detail` goes between a feature's figure and its range.
pub view Findings(reading: Reading, detail: view(Feature)) {
  <section class="effects">
    for feature in Feature.all {
      effect = reading.effect(feature)
      <article class="panel finding" class.clear={effect.is_clear()}>
        <header>
          <h3>{findings.title(feature)}</h3>
          <strong>{findings.percent_of(effect.size)}</strong>
        </header>
        detail(feature)
        <small>{findings.margin(reading, feature)}</small>
      </article>
    }
  </section>
}
