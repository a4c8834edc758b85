import ./changeover { Step }
import ./samples { Namings, Spelling, limits }

const at = Moment.epoch()

test "a name is refused just while one alike is in use, and the refusal gives that one" (
  namings: Namings,
) {
  installs: List<Step> = [:log(:install(1, limits)), :log(:install(2, limits))]
  start = changeover.outcome(Season.new(), installs, at)

  // The shows that have opened, and then the pieces on each pipe.
  var in_use: List<List<Spelling>> = [[], [], []]

  // Each step is tried alone, and as the end of one changeover, after all those that were accepted.
  var season = copy start, accepted = List<Step>()
  for (naming, name) in namings {
    place: Int = if naming is :hang(set) | :strike(set) { set } else { 0 }
    alike = in_use[place].first_where(other => other.word == name.word)?.text
    expected: Refusal? = match naming {
      :opening => alike.map(show => Refusal.already_opened(show))
      :hang(set) => alike.map(piece => Refusal.by_set(set, :already_hung(piece)))
      :strike(set) => if alike == name.text { none } else { :by_set(set, :not_hung(name.text)) }
    }

    step = Step.log(naming.event(name))
    expect refusal_of(season, [step]) == expected
    expect refusal_of(start, accepted + [step]) == expected

    if expected is not none { continue }
    season = changeover.outcome(season, [step], at)
    accepted.push(step)
    if naming is :strike(_) {
      in_use[place].retain(other => other != name)
    } else {
      in_use[place].push(name)
    }
  }
}

fn refusal_of(season: Season, steps: [Step]) -> Refusal? {
  _ = changeover.outcome(season, steps, at) catch refused { return refused.refusal }
  none
}
