// How storefronts are shown to a visitor, and how she picks one.
import icons { Icon }
import text_search
import widgets/combobox
import ../../share/kinds { Kind }
import ../../src/guide { Place }

const most_offered = 100

// With `minutes`, which is by junction, each row says how far away it is.
pub view PlacePicker(label: Str, places: [Place], minutes: Map<Text, Int>? = none, on.pick: Place) {
  var typed = ""
  var kind: Kind? = none
  live found = matching(places, @typed, @kind, minutes)

  <div class="place-picker">
    <div class="kinds" role="group" aria-label="Kind of storefront">
      for choice in Kind.all if places.any(place => place.kind == choice) {
        <button
          class="small"
          aria-pressed={@kind == choice}
          on.click={@kind = if @kind == choice { none } else { choice }}
        >
          {choice.plural}
        </button>
      }
    </div>
    <combobox.Combobox
      aria-label={label}
      placeholder="Search by name, or by what it looks like"
      mode={:always_open}
      text={@typed}
      options={@found[..min(@found.size, most_offered)]}
      no_options="Nothing matches. Try fewer letters, or another storefront."
      on.input={@typed = value}
      on.pick={on.pick(value)}
    >
      view row(place) {
        <PlaceLabel place={place}/>
        if minutes is some(known) {
          <span class="distance">{distance_text(known.get(place.junction_id))}</span>
        }
      }
    </combobox.Combobox>
    if @found.size > most_offered {
      <p class="muted">"Search to find the other {@found.size - most_offered}."</p>
    }
  </div>
}

// Someone who asks for a kind, such as toilets, wants the nearest, so those come first.
fn matching(places: [Place], typed: Str, kind: Kind?, minutes: Map<Text, Int>?) -> List<Place> {
  words = typed.words().list()
  var found = places.filter(place => {
    described = "{place.name} {place.looks} {place.kind.label}"
    (kind is none or place.kind == kind)
      and words.all(word => text_search.contains(described, word))
  })

  if kind is not none and minutes is some(known) {
    found.sort_by(place => known.get(place.junction_id) else Int.max_value())
  }

  found
}

fn distance_text(minutes: Int?) -> Text {
  match minutes {
    none => "No route now"
    some(0) => "Right here"
    some(count) => "{count} min"
  }
}

pub view PlaceLabel(place: Place) {
  <span class="place">
    <KindIcon kind={place.kind}/>
    <span>
      <strong>{place.name}</strong>
      <small>
        if place.looks.is_blank() { {place.kind.label} } else { {place.looks} }
      </small>
    </span>
  </span>
}

pub view KindIcon(kind: Kind) {
  <span class="kind-icon kind-{kind.name}">
    match kind {
      :food => <Icon name={icons.utensils}/>
      :shop => <Icon name={icons.shopping_bag}/>
      :service => <Icon name={icons.info}/>
      :toilets => <Icon name={icons.toilet}/>
      :station => <Icon name={icons.train_front}/>
      :exit => <Icon name={icons.door_open}/>
    }
  </span>
}
