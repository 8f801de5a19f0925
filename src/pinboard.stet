// Puts each note on the charts, at the measurement that it was written for.
import ./anchors { Anchor, last_remembered, names }
import ./notebook { Note }
import ./production { Place, Production }

// A note whose measurement isn't in the file has no place, and is shown on no chart.
pub data Pin { note: Note, place: Place? }

fn Pin.rank(self) -> Size { @note.measurement.opening.size }

pub type Pinboard {
  pub readonly pins: List<Pin> = [],
  // The position in `pins` of the note that's shown at each place.
  by_place: Map<Place, Size> = Map(),
}
  claim is_index_of(@by_place, @pins)

spec fn is_index_of(by_place: Map<Place, Size>, pins: [Pin]) -> Bool {
  every place: Place {
    if by_place.get(place) is some(at) {
      is_shown(pins, at, place)
    } else {
      every pin in pins { pin.place != place }
    }
  }
}

// Of the notes at one place, the first of those that remember most is shown.
spec fn is_shown(pins: [Pin], at: Int, place: Place) -> Bool {
  0 <= at < pins.size and pins[at].place == place and every other, pin in pins {
    if pin.place == place {
      pin.rank() < pins[at].rank() or (pin.rank() == pins[at].rank() and at <= other)
    }
  }
}

// Each note is at the measurement that it names, if that's in the file, and never anywhere else.
pub spec fn Pinboard.matches(self, production: Production) -> Bool {
  every pin in @pins {
    every place: Place {
      (pin.place == place) == is_at(pin.note.measurement, production, place)
    }
  }
}

// The same, except that the samples from `first_new` on may not have been searched yet.
pub spec fn Pinboard.matches_before(self, production: Production, first_new: Int) -> Bool {
  every pin in @pins {
    if pin.place is some(found) {
      is_at(pin.note.measurement, production, found)
    } else {
      is_not_before(pin.note.measurement, production, first_new)
    }
  }
}

pub spec fn is_at(anchor: Anchor, production: Production, place: Place) -> Bool {
  production.features.get(place.feature) is some(feature) and any point in 0..feature.samples.size {
    feature.samples[point].index == place.sample and names(anchor, feature, point)
  }
}

// It's there, and all that it remembers comes before this sample.
spec fn is_at_before(anchor: Anchor, production: Production, place: Place, sample: Int) -> Bool {
  production.features.get(place.feature) is some(feature) and any point in 0..feature.samples.size {
    feature.samples[point].index == place.sample
      and names(anchor, feature, point)
      and feature.samples.get(last_remembered(anchor, point)) is some(last)
      and last.index < sample
  }
}

spec fn is_not_before(anchor: Anchor, production: Production, sample: Int) -> Bool {
  every place: Place { not is_at_before(anchor, production, place, sample) }
}

pub spec fn Pinboard.notes(self) -> [Note] { @pins.map(pin => pin.note) }

pub fn Pinboard.new() -> Pinboard { Pinboard {} }

// Takes the notes as they now are. Those that had a place keep it, since a search reads a feature
// from its start.
pub fn Pinboard.set_notes(edit self, notes: [Note], production: Production) {
  proved require @matches(production)
  claim @matches(production) and @notes() == notes

  known = Map.of(@pins, pin => (pin.note.measurement, pin.place))
  new = notes.map(note => note.measurement).filter(anchor => not known.has(anchor))
  found = places_of(new, production, 0)
  @pins = notes.map(note => {
    if known.get(note.measurement) is some(place) {
      Pin { note, place }
    } else {
      Pin { note, place: found.get(note.measurement) }
    }
  })

  @by_place = index(@pins)
}

// Forgets every place, for when the file has been replaced.
pub fn Pinboard.unpin_all(edit self) {
  claim @notes() == old @notes() and every pin in @pins { pin.place is none }

  for edit pin in @pins { pin.place = none }
  @by_place = index(@pins)
}

// Looks for the measurements that haven't been found, among the samples from `first_new` on.
pub fn Pinboard.search(edit self, production: Production, first_new: Size) {
  proved require @matches_before(production, first_new)
  claim @matches(production) and @notes() == old @notes()

  loose = @pins.filter_map(pin => if pin.place is none { pin.note.measurement } else { none })
  found = places_of(loose, production, first_new)
  for edit pin in @pins {
    if pin.place is none { pin.place = found.get(pin.note.measurement) }
  }

  @by_place = index(@pins)
}

fn index(pins: [Pin]) -> Map<Place, Size> {
  claim is_index_of(result, pins)

  var by_place = Map<Place, Size>()
  for at, pin in pins {
    place = pin.place else continue
    if by_place.get(place) is some(shown) and pins[shown].rank() >= pin.rank() { continue }
    by_place[place] = at
  }

  by_place
}

fn places_of(sought: [Anchor], production: Production, first_new: Size) -> Map<Anchor, Place> {
  proved require every anchor in sought { is_not_before(anchor, production, first_new) }
  claim every anchor in sought {
    every place: Place {
      (result.get(anchor) == place) == is_at(anchor, production, place)
    }
  }

  var places = Map<Anchor, Place>()
  for at, feature in production.features {
    invariant every anchor, place in places { is_at(anchor, production, place) }
    invariant every anchor in sought {
      every place: Place {
        if place.feature < at and is_at(anchor, production, place) { places.has(anchor) }
      }
    }

    for anchor, point in anchors.find_all(sought, feature, feature.points_before(first_new)) {
      places[anchor] = Place { sample: feature.samples[point].index, feature: at }
    }
  }

  places
}

// Of the notes that fit a measurement, this is the one that remembers most.
pub fn Pinboard.note_at(self, place: Place) -> read Note? {
  claim (result is none) == every pin in @pins { pin.place != place }
  claim if result is some(note) {
    any at, pin in @pins { pin.note == note and is_shown(@pins, at, place) }
  }

  @pins[try @by_place.get(place)].note
}

// Where the note at this position in `pins` is shown, unless it's elsewhere.
pub fn Pinboard.shown_place(self, at: Size) -> Place? {
  claim every place: Place { (result == place) == is_shown(@pins, at, place) }

  place = try @pins[at].place
  if @by_place.get(place) == at { place } else { none }
}

pub fn Pinboard.elsewhere_count(self) -> Int { @pins.size - @by_place.size }

// How many alarms have a cause, which is a note on the point that raised them.
pub fn Pinboard.explained_count(self, production: Production) -> Int {
  var count = 0
  for place, _ in @by_place {
    feature = production.features[place.feature]
    point = feature.point_of(place.sample) else panic("a note's place has a measurement")
    count += feature.chart.alarms_at(point).count(alarm => alarm.raised == point)
  }

  count
}

proof fn is_at_one_place(anchor: Anchor, production: Production, a: Place, b: Place) {
  about is_at(anchor, production, a), is_at(anchor, production, b)

  require is_at(anchor, production, a) and is_at(anchor, production, b)

  claim a == b
}

// A note stays where it is as the file grows, and one with no place needs something that's new.
pub proof fn Pinboard.outlives_growth(self, before: Production, after: Production) {
  require @matches(before) and after.has_grown_from(before)
  claim @matches_before(after, before.samples.size)
  claim if after.samples.size == before.samples.size { @matches(after) }

  prove every pin in @pins {
    every place: Place {
      is_at(pin.note.measurement, before, place)
        == is_at_before(pin.note.measurement, after, place, before.samples.size)
    }
  } by {
    stays_at(pin.note.measurement, before, after, place)
  }
}

proof fn stays_at(anchor: Anchor, before: Production, after: Production, place: Place) {
  require after.has_grown_from(before)
  claim is_at(anchor, before, place) == is_at_before(anchor, after, place, before.samples.size)

  if before.features.get(place.feature) is some(earlier) {
    later = after.features[place.feature]
    prove every point in 0..earlier.samples.size {
      names(anchor, earlier, point)
        == (names(anchor, later, point) and anchor.opening.size <= earlier.samples.size)
    } by {
      // This is the same fact for one feature.
      anchors.outlives_growth(anchor, earlier, later, point)
    }
  }
}
