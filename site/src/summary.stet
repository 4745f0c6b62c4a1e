// The plain summary.
import icons { Icon }
import ./designer
import ./sharing
import ./words/summary { Point, as_text, disclaimer, of_story, of_terms }

pub view Summary() {
  <section class="sheet summary" aria-labelledby="summary-title">
    <header>
      <h2 id="summary-title">"In plain words"</h2>
      <button class="small" on.click={sharing.copy_text(as_text(designer.history), "Summary")}>
        <Icon name={icons.copy_icon}/>
        "Copy summary"
      </button>
    </header>
    <div class="parts">
      <Points title="The terms" points={of_terms(designer.history.plan)}/>
      <Points title="The sample story" points={of_story(designer.history)}/>
    </div>
    <p class="muted">{disclaimer}</p>
  </section>
}

view Points(title: Str, points: [Point]) {
  <div>
    <h3>{title}</h3>
    <dl>
      for point in points {
        <dt>{point.topic}</dt>
        <dd>{point.text}</dd>
      }
    </dl>
  </div>
}
