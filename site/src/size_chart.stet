// The plot before and after a thinning, as a chart of its trees' sizes and as totals.
import ../../share/plot { Details }
import ../../share/thinning { Thinning, timber_value, wildlife_worth }
import ./figures
import ./size_classes { size_classes }

pub view SizeChart(thinning: Thinning, plot: Details) {
  live classes = size_classes(thinning, plot.units)
  live tallest = @classes.map(it => it.before).max() else 1

  <figure class="size-chart">
    <figcaption>
      <strong>"Trees by diameter ({plot.units.diameter})"</strong>
      <span class="key before">"Before"</span>
      <span class="key after">"After"</span>
    </figcaption>
    <ol>
      for size in @classes {
        <li>
          <small>"{size.from}–{size.to}"</small>
          <div class="pair">
            <Bar class="before" label="before" count={size.before} tallest={@tallest}/>
            <Bar class="after" label="after" count={size.after} tallest={@tallest}/>
          </div>
        </li>
      }
    </ol>
  </figure>
}

view Bar(label: Str, count: Int, tallest: Int, ...div) {
  <div style.height="{100.0 * F64(count) / F64(tallest)}%" ...>
    <span class="count"><span class="sr-only">"{label} "</span>"{count}"</span>
  </div>
}

pub view Totals(thinning: Thinning, plot: Details) {
  live stand = thinning.cut + thinning.kept

  <dl class="totals">
    <Total
      label="Basal area"
      before={figures.basal_area(@stand, plot)}
      after={figures.basal_area(thinning.kept, plot)}
    />
    <Total
      label="Standing timber"
      before={figures.money(timber_value(@stand), plot)}
      after={figures.money(timber_value(thinning.kept), plot)}
    />
    <Total
      label="Wildlife points"
      before="{wildlife_worth(@stand)}"
      after="{wildlife_worth(thinning.kept)}"
    />
  </dl>
}

view Total(label: Str, before: Str, after: Str) {
  <div>
    <dt>{label}</dt>
    <dd><strong>"{after} "</strong><small>"from {before}"</small></dd>
  </div>
}
