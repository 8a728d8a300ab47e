// A plan's verdict, and how it does on each target.
import icons { Icon }
import locale
import ../../share/plot { Details }
import ../../share/target { Target }
import ../../share/thinning { Thinning, Verdict }
import ./progress
import ./target_words { describe }

pub view VerdictBadge(verdict: Verdict, met: Int, target_count: Int) {
  match verdict {
    :meets_targets if target_count == 0 => <div class="badge">"No targets yet"</div>
    :meets_targets => <div class="badge success">"Meets every target"</div>
    :cuts_protected => <div class="badge danger">"Fails: cuts a protected tree"</div>
    :misses_targets => {
      <div class="badge warning">
        "Meets {met} of {target_count.with_noun("target", "targets")}"
      </div>
    }
  }
}

pub view Scorecard(thinning: Thinning, targets: List<Target>, plot: Details) {
  live protected =
    thinning.cut.filter(tree => tree.is_protected).map(tree => Text("{tree.species} {tree.number}"))

  if not @protected.is_empty() {
    <p class="alert danger">
      "{locale.list(@protected)} must be left standing. No target makes up for that."
    </p>
  }
  <ul class="scorecard">
    for target in targets key target.subject() {
      <TargetGauge target={target} thinning={thinning} plot={plot}/>
    }
  </ul>
}

view TargetGauge(target: Target, thinning: Thinning, plot: Details) {
  live is_met = thinning.meets(target)
  live so_far = progress.toward(target, thinning, plot)

  <li class.met={@is_met}>
    <span class="mark">
      <Icon name={if @is_met { icons.circle_check } else { icons.circle_dashed }}/>
      <span class="sr-only">
        if @is_met { "Met:" } else { "Not met:" }
      </span>
    </span>
    <div>{describe(target, plot)}</div>
    <strong>{@so_far.words}</strong>
    <div class="gauge" aria-hidden="true">
      <div
        class="zone"
        style.left="{@so_far.least}%"
        style.width="{@so_far.most - @so_far.least}%"
      ></div>
      <div class="needle" style.left="{@so_far.reached}%"></div>
    </div>
  </li>
}
