// The pool as one dot for each person, so that it's plain that nobody is counted twice.
import ../draft
import ../rules/screening { Screening }

const rows = 16

type Kind = needed | spare | alone(Int) | several
data Band { kind: Kind, label: Text, start: Int, count: Int }

// `spotlight` is the position of a requirement whose people are to stand out.
pub view Crowd(spotlight: Int?) {
  live labels = draft.requirements.map(requirement => requirement.label())
  live all = bands(draft.screened, @labels, draft.target.recruits)

  // The requirement may just have been dropped.
  live lit: Int? = if spotlight is some(at) and at < @labels.size { at } else { none }

  <figure>
    <svg
      viewBox="-0.5 -0.5 {draft.screened.pool_size.ceil_div(rows)} {rows}"
      role="img"
      aria-label="The pool, with a dot for each person"
    >
      for band in @all key band.label {
        <path
          class={color(band.kind)}
          class.dim={@lit is some(at) and band.kind != :alone(at)}
          d={dots(band.start, band.count)}
        />
      }
      // Those whom it excludes along with another requirement are part of the last band.
      if @lit is some(at) and @all.last() is some(several) {
        effect = draft.screened.effects[at]
        <path
          class="shared {color(:alone(at))}"
          d={dots(several.start, effect.excludes - effect.alone)}
        />
      }
    </svg>
    <figcaption>
      for band in @all if band.count > 0 key band.label {
        <span class="key {color(band.kind)}">
          <i class="swatch"></i>"{band.label} " <b>{band.count.with_commas()}</b>
        </span>
      }
    </figcaption>
  </figure>
}

fn bands(screened: Screening, labels: [Text], recruits: Int) -> List<Band> {
  var all = List<Band>()
  needed = min(recruits, screened.eligible)
  add_band(edit all, :needed, "Your recruits", needed)
  add_band(edit all, :spare, "Others who qualify", screened.eligible - needed)
  for at, effect in screened.effects {
    add_band(edit all, :alone(at), "{labels[at]} alone", effect.alone)
  }

  add_band(edit all, :several, "Several reasons", screened.excluded_for_several)
  all
}

fn add_band(edit all: List<Band>, kind: Kind, label: Str, count: Int) {
  all.push(Band { kind, label, start: all.sum(band => band.count), count })
}

fn color(kind: Kind) -> HtmlName {
  match kind {
    :needed => "needed"
    :spare => "spare"
    :alone(at) => "tint-{at % 8}"
    :several => "several"
  }
}

// Each dot is a stroke of no length, which has round ends. They fill a column at a time.
fn dots(start: Int, count: Int) -> Text {
  var path = ""
  for place in start..start + count { path.add("M{place / rows} {place % rows}h0") }

  path
}
