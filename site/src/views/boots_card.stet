// Offers the boots, and says what difference they make.
import icons { Icon }
import ../rules/boots { Effect }
import ../state/atlas
import ../state/editor
import ../state/notebook { name_of }
import ./badges { BootIcon }

pub view BootsCard() {
  live best = boots.best_pair(atlas.times_without_boots)

  <section class="boots stack" aria-label="Seven-league boots">
    <header>
      <h2><BootIcon/>"Seven-league boots"</h2>
      if atlas.has_boots {
        <input
          type="checkbox"
          role="switch"
          aria-label="Wear the boots"
          data-tip="Wear the boots"
          checked={atlas.wears_boots}
          on.change={atlas.wear_boots(checked)}
        />
      }
    </header>
    if atlas.has_boots {
      <Pairs/>
      if atlas.wears_boots {
        <Summary effect={boots.effect(atlas.times_without_boots, atlas.times)}/>
        if not atlas.coast_without_boots.is_empty() {
          <small class="muted">"The dashed coast is the town without them."</small>
        }
      } else {
        <p>"The boots are off, so these are the real times."</p>
      }
    } else {
      <p>"Imagine two places just a minute apart, and watch the town crumple."</p>
      <div class="row">
        <button
          class="lace"
          disabled={notebook.town.places.size < 2}
          on.click={editor.take_up(:boots)}
        >
          "Pick two places"
        </button>
        <button disabled={@best is none} on.click={editor.lace_up(@best else return)}>
          "Find the best pair"
        </button>
      </div>
    }
  </section>
}

view Pairs() {
  <ul tabindex="-1">
    for at, link in notebook.town.links key at {
      if link.mode != :boots { continue }
      ends = "{name_of(link.from)} and {name_of(link.to)}"
      <li>
        <b>{ends}</b>
        <button
          class="ghost icon small"
          aria-label="Remove the boots between {ends}"
          on.click={editor.remove_link(at)}
        >
          <Icon name={icons.x}/>
        </button>
      </li>
    }
  </ul>
}

view Summary(effect: Effect) {
  <p>
    if effect.best() is some(it) {
      "They shorten {effect.shortened.size.with_noun("journey", "journeys")}, by "
      "{effect.minutes_saved().with_commas()} min in all. {name_of(it.from)} to {name_of(it.to)} "
      "drops from {it.before} min to {it.after}. "
    } else if effect.opened == 0 {
      "They don't shorten any journey."
    }
    if effect.opened > 0 {
      "They make {effect.opened.with_noun("new journey", "new journeys")} possible."
    }
  </p>
}
