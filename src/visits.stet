// The situations in which each scene is visited. A visit is a position in the list of situations.
import ./play { Situation }
import ./story { Story }

// A scene that no reader can reach has none.
pub fn by_scene(story: Story, situations: [Situation]) -> List<List<Size>> {
  var visits = List.filled(story.scenes.size, List<Size>())
  for position, situation in situations { visits[situation.scene].push(position) }
  visits
}

// Whether the variable has more than one value among these visits.
pub fn varies(variable: Size, situations: [Situation], visits: [Size]) -> Bool {
  first = visits.first() else return false
  value = situations[first].values[variable]
  visits.any(visit => situations[visit].values[variable] != value)
}
