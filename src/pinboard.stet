// Puts each note on the charts, at the measurement that it was written for.
import ./anchors { Anchor, names }
import ./notebook { Note }
import ./production { Place, Production }

// A note whose measurement isn't in the file has no place, and is shown on no chart.
pub data Pin { note: Note, place: Place? }

pub type Pinboard {
  pub readonly pins: List<Pin> = [],
  // The position in `pins` of the note at each place.
  by_place: Map<Place, Size> = Map(),
}
  claim is_index_of(@by_place, @pins)

spec fn is_index_of(by_place: Map<Place, Size>, pins: [Pin]) -> Bool {
  every place: Place {
    by_place.get(place) == pins.find_where(pin => pin.place == place)
  }
}

// Each note is at the measurement that it names, if that's in the file, and never anywhere else.
pub spec fn Pinboard.matches(self, production: Production) -> Bool {
  every pin in @pins {
    every place: Place {
      (pin.place == place) == is_at(pin.note.measurement, production, place)
    }
  }
}

// The same, except that the samples from `first_new` on may not have been searched yet.
pub spec fn Pinboard.matches_before(self, production: Production, first_new: Int) -> Bool {
  every pin in @pins {
    if pin.place is some(found) {
      is_at(pin.note.measurement, production, found)
    } else {
      is_not_before(pin.note.measurement, production, first_new)
    }
  }
}

pub spec fn is_at(anchor: Anchor, production: Production, place: Place) -> Bool {
  production.features.get(place.feature) is some(feature) and any point in 0..feature.samples.size {
    feature.samples[point].index == place.sample and names(anchor, feature, point)
  }
}

spec fn is_not_before(anchor: Anchor, production: Production, sample: Int) -> Bool {
  every place: Place {
    if is_at(anchor, production, place) { place.sample >= sample }
  }
}

pub spec fn Pinboard.notes(self) -> [Note] { @pins.map(pin => pin.note) }

pub fn Pinboard.new() -> Pinboard { Pinboard {} }

// Takes the notes as they now are. Those that had a place keep it, since a search reads a feature
// from its start.
pub fn Pinboard.set_notes(edit self, notes: [Note], production: Production) {
  proved require @matches(production)
  claim @matches(production) and @notes() == notes

  known = Map.of(@pins, pin => (pin.note.measurement, pin.place))
  @pins = notes.map(note => {
    if known.get(note.measurement) is some(place) {
      Pin { note, place }
    } else {
      Pin { note, place: place_of(note.measurement, production, 0) }
    }
  })

  @by_place = index(@pins)
}

// Forgets every place, for when the file has been replaced.
pub fn Pinboard.unpin_all(edit self) {
  claim @notes() == old @notes() and every pin in @pins { pin.place is none }

  for edit pin in @pins { pin.place = none }
  @by_place = index(@pins)
}

// Looks for the measurements that haven't been found, among the samples from `first_new` on.
pub fn Pinboard.search(edit self, production: Production, first_new: Size) {
  proved require @matches_before(production, first_new)
  claim @matches(production) and @notes() == old @notes()

  for edit pin in @pins {
    if pin.place is none {
      pin.place = place_of(pin.note.measurement, production, first_new)
    }
  }

  @by_place = index(@pins)
}

fn index(pins: [Pin]) -> Map<Place, Size> {
  claim is_index_of(result, pins)

  var by_place = Map<Place, Size>()
  for at, pin in pins {
    if pin.place is some(place) { _ = by_place.get_or_insert(place, at) }
  }

  by_place
}

fn place_of(anchor: Anchor, production: Production, first_new: Size) -> Place? {
  proved require is_not_before(anchor, production, first_new)
  claim every place: Place { (result == place) == is_at(anchor, production, place) }

  at = try production.features.find_where(feature => feature.name == anchor.feature)
  feature = production.features[at]

  // `find` reads every point, which is too slow to do for each old note as each line arrives.
  old_points = feature.points_before(first_new)
  if old_points > 0 and not anchor.may_be_from(feature, old_points) { return none }
  Place { sample: feature.samples[try anchor.find(feature)].index, feature: at }
}

pub fn Pinboard.text_at(self, place: Place) -> Str? {
  claim result
    == if @pins.find_where(pin => pin.place == place) is some(at) {
      some(@pins[at].note.text)
    } else {
      none
    }

  @pins[try @by_place.get(place)].note.text
}

// How many alarms have a cause, which is a note on the point that raised them.
pub fn Pinboard.explained_count(self, production: Production) -> Int {
  var count = 0
  for place, _ in @by_place {
    feature = production.features[place.feature]
    point = feature.point_of(place.sample) else panic("a note's place has a measurement")
    count += feature.chart.alarms_at(point).count(alarm => alarm.raised == point)
  }

  count
}

proof fn is_at_one_place(anchor: Anchor, production: Production, a: Place, b: Place) {
  about is_at(anchor, production, a), is_at(anchor, production, b)

  require is_at(anchor, production, a) and is_at(anchor, production, b)

  claim a == b
}

// A note stays where it is as the file grows, and one with no place can only be in what's new.
pub proof fn Pinboard.outlives_growth(self, before: Production, after: Production) {
  require @matches(before) and after.has_grown_from(before)
  claim @matches_before(after, before.samples.size)
  claim if after.samples.size == before.samples.size { @matches(after) }

  prove every pin in @pins {
    every place: Place {
      is_at(pin.note.measurement, before, place)
        == (is_at(pin.note.measurement, after, place) and place.sample < before.samples.size)
    }
  } by {
    stays_at(pin.note.measurement, before, after, place)
  }
}

proof fn stays_at(anchor: Anchor, before: Production, after: Production, place: Place) {
  require after.has_grown_from(before)
  claim is_at(anchor, before, place)
    == (is_at(anchor, after, place) and place.sample < before.samples.size)

  if before.features.get(place.feature) is some(earlier) {
    later = after.features[place.feature]
    prove every point in 0..earlier.samples.size {
      names(anchor, later, point) == names(anchor, earlier, point)
    } by {
      anchors.outlives_growth(anchor, earlier, later, point)
    }
  }
}
