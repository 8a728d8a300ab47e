// A picture of the woodland that a plan leaves behind, in which each cut tree is a stump and each
// crop tree has a star.
import ../../share/tree { Tree }
import ./scenery { Figure, star_height, star_outline }

pub view BeforeAndAfter(stand: List<Tree>, cut: Set<Int>, starred: Set<Int>) {
  var is_after = true

  <div class="framed">
    <Woodland stand={stand} cut={if @is_after { cut } else { Set<Int>() }} starred={starred}/>
    <div class="segmented" role="group" aria-label="The woodland">
      <button class="small" aria-pressed={not @is_after} on.click={@is_after = false}>
        "Before"
      </button>
      <button class="small" aria-pressed={@is_after} on.click={@is_after = true}>"After"</button>
    </div>
  </div>
}

pub view Woodland(stand: List<Tree>, cut: Set<Int> = Set(), starred: Set<Int> = Set()) {
  live arranged = scenery.arrange(stand)
  live figures = scenery.with_stars_in_view(@arranged, starred)
  live standing = stand.count(tree => not cut.has(tree.number))
  live crop: Text = if starred.is_empty() {
    ""
  } else {
    ", with {starred.size.with_noun("crop tree", "crop trees")}"
  }

  <svg
    class="woodland"
    viewBox="0 0 {scenery.width} {scenery.height}"
    role="img"
    aria-label="A woodland of {@standing.with_noun("tree", "trees")}{@crop}"
  >
    <path class="hills" d="M0 78Q90 44 200 72T400 62T600 70V170H0Z"/>
    <path class="ground" d="M0 {(@arranged.first()?.y else 124.0) - 4.0}q150-8 300-3t300-2V170H0Z"/>
    for figure in @figures {
      <TreeFigure
        figure={figure}
        is_cut={cut.has(figure.number)}
        is_crop={starred.has(figure.number)}
      />
    }
    for figure in @figures if starred.has(figure.number) {
      <path
        class="star"
        data-tree="{figure.number}"
        d={star_outline}
        transform="translate({figure.x} {figure.y}) scale({figure.scale}) translate(0 -{star_height})"
      />
    }
  </svg>
}

view TreeFigure(figure: Figure, is_cut: Bool, is_crop: Bool) {
  <g
    class="species-{figure.color}"
    class.felled={is_cut}
    class.outlined={is_crop}
    data-tree="{figure.number}"
    transform="translate({figure.x} {figure.y}) scale({figure.scale})"
  >
    <g class="stump">
      <path class="trunk" d="M-6 0L-4.5-7H4.5L6 0Z"/>
      <ellipse cy="-7" rx="4.5" ry="2"/>
    </g>
    <g class="standing">
      <path class="trunk" d="M-3 0L-1.5-60H1.5L3 0Z"/>
      if figure.is_conifer {
        <path class="crown" d="M0-100L9-77H5L14-54H8L19-28H-19L-8-54H-14L-5-77H-9Z"/>
        <path class="shade" d="M0-100L9-77H5L14-54H8L19-28H0Z"/>
      } else {
        <path
          class="crown"
          d="M0-100Q15-100 16-86Q27-80 22-67Q29-48 11-45Q0-39-11-45Q-29-48-22-67Q-27-80-16-86Q-15-100 0-100Z"
        />
        <path class="shade" d="M16-86Q27-80 22-67Q29-48 11-45Q0-39-11-45Q18-52 16-86Z"/>
      }
    </g>
  </g>
}
