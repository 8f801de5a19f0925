// Puts each note on the charts, at the measurement that it was written for.
import ./anchors { Anchor }
import ./notebook { Note }
import ./production { Place, Production }

// A note whose measurement isn't in the file has no place, and is shown on no chart.
pub data Pin { note: Note, place: Place? }

pub type Pinboard {
  pub readonly pins: List<Pin> = [],
  // The position in `pins` of the note at each place.
  by_place: Map<Place, Size> = Map(),
}

pub fn Pinboard.new() -> Pinboard { Pinboard {} }

// Takes the notes as they now are. Those that had a place keep it, since a search reads a feature
// from its start.
pub fn Pinboard.set_notes(edit self, notes: [Note], production: Production) {
  known = Map.of(@pins, pin => (pin.note.measurement, pin.place))
  @pins = notes.map(note => {
    if known.get(note.measurement) is some(place) {
      Pin { note, place }
    } else {
      Pin { note, place: place_of(note.measurement, production, 0) }
    }
  })

  @index()
}

// Forgets every place, for when the file has been replaced.
pub fn Pinboard.unpin_all(edit self) {
  for edit pin in @pins { pin.place = none }
  @index()
}

// Looks for the measurements that haven't been found, among the samples from `first_new` on.
pub fn Pinboard.search(edit self, production: Production, first_new: Size) {
  for edit pin in @pins {
    if pin.place is none {
      pin.place = place_of(pin.note.measurement, production, first_new)
    }
  }

  @index()
}

fn Pinboard.index(edit self) {
  @by_place = Map()
  for at, pin in @pins {
    if pin.place is some(place) { _ = @by_place.get_or_insert(place, at) }
  }
}

fn place_of(anchor: Anchor, production: Production, first_new: Size) -> Place? {
  at = try production.features.find_where(feature => feature.name == anchor.feature)
  feature = production.features[at]

  // `find` reads every point, which is too slow to do for each old note as each line arrives.
  new_points = feature.points_before(first_new)
  if not feature.chart.values[new_points..].has(anchor.value) { return none }
  Place { sample: feature.samples[try anchor.find(feature)].index, feature: at }
}

pub fn Pinboard.text_at(self, place: Place) -> Str? { @pins[try @by_place.get(place)].note.text }

// How many alarms have a cause, which is a note on the point that raised them.
pub fn Pinboard.explained_count(self, production: Production) -> Int {
  var count = 0
  for place, _ in @by_place {
    feature = production.features[place.feature]
    point = feature.point_of(place.sample) else panic("a note's place has a measurement")
    count += feature.chart.alarms_at(point).count(alarm => alarm.raised == point)
  }

  count
}
