// Whether a map fits the saved damage. Damage is saved by its distances along a road, which mean
// the same spots only while the road keeps its name, ends, length and marks.
part of state

// A mark that damage may have been measured from. Its kind makes no difference to that.
pub data Landmark { name: Name, at: Metres }

fn Landmark.is_on(self, road: Road) -> Bool {
  road.marks.any(mark => mark.at == @at and mark.name == @name)
}

pub fn State.landmarks_of(self, road: Name) -> List<Landmark> { @landmarks.get(road) else [] }

fn State.save_landmarks(edit self, road: Road) {
  if not @damaged.has(road.name) { return @landmarks.remove(road.name) }

  landmarks = road.marks.map(mark => Landmark { name: mark.name, at: mark.at })
  if landmarks != @landmarks_of(road.name) { @landmarks.put(road.name, landmarks) }
}

// Whether the road is open, or else its landmarks on record are just the marks that it has now.
pub spec fn State.knows_marks_of(self, road: Road) -> Bool {
  saved = @landmarks_of(road.name)
  @damaged.row(road.name) is none
    or (saved.size == road.marks.size
      and every i, mark in road.marks { saved[i].name == mark.name and saved[i].at == mark.at })
}

fn DamagedRoad.fits(self, road: Road) -> Bool {
  @start == road.start().name and @end == road.end().name and @survey.length == road.length()
}

// A damaged road that a map doesn't fit, and one of its landmarks that's no longer there, if any.
pub data Misfit { road: Name, landmark: Landmark? }

// Finds a damaged road that the map has since dropped, renamed, turned around or remeasured, or
// that has lost a landmark. With such a map, the damage would vanish or be put in the wrong place.
pub fn State.misfit(self, map: Shire) -> Misfit? {
  claim (result is none) == every name: Name {
    if @damaged.row(name) is some(saved) {
      map.road(name) is some(road) and saved.fits(road) and every landmark in @landmarks_of(name) {
        any mark in road.marks { mark.name == landmark.name and mark.at == landmark.at }
      }
    }
  }

  for row in @damaged.all() {
    road = map.road(row.key()) else return Misfit { road: row.key(), landmark: none }
    landmarks = @landmarks_of(road.name)
    landmark = landmarks.first_where(each => not each.is_on(road))
    if landmark is not none or not row.value().fits(road) {
      return Misfit { road: road.name, landmark }
    }
  }

  none
}
