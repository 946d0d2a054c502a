// The heat as it stands, for the rider whose turn it is.
import ./reach
import ./runs { Run }
import ./scoring { Slot, Times }
import ./slope { Slope }
import ./standings { Scores }
import ./title { Outlook, Race }

// All that a rider knows of the heat. The player is shown the same, and the dice aren't in it.
// Only the last heat is a race for the title, so only it has `scores`.
pub data View { course: Slope, times: Times, slot: Slot, scores: Scores? = none }

pub fn View.race(self) -> Race? {
  claim result?.scores == @scores
  claim if result is some(race) { race.times == @times and race.slot == @slot }

  Race { scores: try @scores, times: @times, slot: @slot }
}

// What the rest of this run can mean for the title. It's none before the last heat.
pub fn View.outlook(self, run: Run) -> Outlook? {
  require not run.is_over()
  claim is_outlook_of(self, run, result)

  (try @race()).outlook(reach.earliest_of_all(@course, run))
}

// Whether this is true of the race, for a rider whose best possible time is that of this run.
pub spec fn is_outlook_of(view: View, run: Run, outlook: Outlook?) -> Bool {
  require not run.is_over()

  race = view.race() else return outlook is none
  earliest = reach.earliest_of_all(view.course, run)
  outlook is some(needs)
    and title.is_true_outlook(race, earliest, needs)
    and if needs.deadline() is some(deadline) { earliest <= deadline }
}
