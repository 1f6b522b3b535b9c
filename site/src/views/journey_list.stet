// The quickest journey from one place to each of the others.
import colors { Color }
import ../paint/ways { color_of }
import ../rules/journeys { Journey }
import ../rules/leg { Leg }
import ../rules/link { PlaceId }
import ../rules/town { Place }
import ../rules/trips { delay, trips_from }
import ../state/atlas
import ../state/hover
import ../state/notebook
import ./badges { LineIcon, ModeIcon, SymbolIcon }

pub view JourneyList(origin: PlaceId) {
  live listed = trips_from(atlas.times, origin)
  live longest = @listed.filter_map(trip => trip.journey?.minutes).max() else 1

  <label class="origin">
    "Starting from"
    <select value={origin} on.change={atlas.center_on(value)}>
      for place in notebook.town.places { <option value={place.id}>{place.name}</option> }
    </select>
  </label>
  if not atlas.stopped_lines.is_empty() {
    <p class="alert warning stopped">
      "Not running: {atlas.stopped_lines.map(line => Text(line.name)).join(", ")}"
    </p>
  }
  if @listed.is_empty() {
    <p class="empty">"Add a second place, so that there's somewhere to go."</p>
  }
  <ul class="trips">
    for trip in @listed {
      place = notebook.town.place(trip.to) else continue
      <li id="journey-{place.id}">
        if trip.journey is some(journey) {
          <TripRow
            place={place}
            journey={journey}
            minutes_without_boots={atlas.times_without_boots.minutes(origin, place.id)}
            extra_minutes={delay(atlas.times, atlas.times_with_every_line, origin, place.id)}
            longest={@longest}
          />
          if atlas.destination == place.id { <Itinerary journey={journey}/> }
        } else {
          <div class="trip">
            <SymbolIcon symbol={place.symbol}/>
            <span class="name">"{place.name} "</span>
            <i class="muted">"no way there"</i>
          </div>
        }
      </li>
    }
  </ul>
}

action toggle(id: PlaceId) {
  restart if running

  atlas.toggle_destination(id)
  if atlas.destination != id { return }
  await next_draw()

  // The row comes last, so that it stays in sight if there are more legs than fit below it.
  Window.scroll_into_view("journey-{id}")
  Window.scroll_into_view("trip-{id}")
}

view TripRow(
  place: Place,
  journey: Journey,
  minutes_without_boots: Int?,
  extra_minutes: Int?,
  longest: Int,
) {
  task leave_when_removed {
    on_exit(() => hover.forget_row(place.id))
    await sleep(forever)
  }

  <button
    id="trip-{place.id}"
    class="plain trip"
    aria-expanded={atlas.destination == place.id}
    on.click={toggle(place.id)}
    on.pointerenter={if not event.touch { hover.point_at_row(place.id) }}
    on.pointerleave={hover.point_at_row(none)}
  >
    <SymbolIcon symbol={place.symbol}/>
    <span class="name">"{place.name} "</span>
    <span class="time">
      if minutes_without_boots is some(before) and before > journey.minutes {
        <i class="was">"was {before} "</i>
      }
      <b>"{journey.minutes}"</b>" min"
      if extra_minutes is some(extra) { <strong class="delay">" +{extra}"</strong> }
    </span>
    <span class="strip" aria-hidden="true">
      for at, leg in journey.legs key at { <Stretch leg={leg} longest={longest}/> }
    </span>
  </button>
}

// A leg's part of a row's bar.
view Stretch(leg: Leg, longest: Int) {
  minute = 100.0 / F64(longest)
  moving = F64(leg.moving) * minute

  if leg.ride is some(ride) {
    color: Color = ride.color  // A style takes only a plain Color.
    if ride.wait > 0 {
      <span class="wait" style.width="{F64(ride.wait) * minute}%"></span>
    }
    <span class="ride" style.width="{moving}%" style.background-color="{color}"></span>
  } else {
    <span style.width="{moving}%" style.background-color={color_of(leg.mode)}></span>
  }
}

view Itinerary(journey: Journey) {
  <ol class="legs">
    for at, leg in journey.legs key at {
      <li>
        if leg.ride is some(ride) {
          <LineIcon mode={leg.mode} color={ride.color}/>
          <span class="words">
            "{ride.line} to {notebook.name_of(leg.to)} "
            <small class="muted">
              "{ride.stops().with_noun("stop", "stops")}, wait {ride.wait}, ride {leg.moving}"
            </small>
          </span>
        } else {
          <ModeIcon mode={leg.mode}/>
          <span>"{leg.mode.label} to {notebook.name_of(leg.to)}"</span>
        }
        <span class="time">"{leg.minutes()} min"</span>
      </li>
    }
  </ol>
}
